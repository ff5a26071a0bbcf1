contract "A bicycle for $80"
bob cheats
wait 1s
bob sends bob's cancel-request to arbiter
bob sends alice's promise and bob's promise on "A bicycle for $8" to arbiter
bob sends alice's promise to arbiter
