contract "A bicycle for $80"
alice withdraws
bob cheats
bob sends bob's signature from exchange 10 to alice
bob sends alice's promise from exchange 2 and bob's promise from exchange 2 to arbiter
bob sends bob's promise from exchange 7 and alice's promise to arbiter
alice crashes before sending
