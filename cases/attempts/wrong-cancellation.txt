contract "A bicycle for $80"
attempts 3
wait 1s
alice cheats
alice sends alice's promise from exchange 3 and arbiter's cancellation from exchange 2 to bob
alice sends alice's cancel-request from exchange 2 to arbiter
wait 2s
alice sends alice's promise from exchange 3 and arbiter's cancellation from exchange 2 to bob
alice sends alice's promise from exchange 2 to bob
