contract "A bicycle for $80"
attempts 2
bob cheats
wait 13s
bob sends bob's promise to alice
bob sends alice's promise and bob's promise to arbiter
bob sends bob's promise from exchange 2 to alice
link alice to arbiter fails
