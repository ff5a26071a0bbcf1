contract "A bicycle for $80"
resends 2
attempts 3
wait 1s
alice withdraws
