contract "A bicycle for $80"
attempts 2
wait 1s
alice cheats
alice sends alice's cancel-request to arbiter
wait 2s
alice sends alice's signature to bob
alice sends alice's promise from exchange 2 and arbiter's cancellation to bob
