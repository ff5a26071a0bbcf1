contract "A bicycle for $80"
wait 1s
alice withdraws
wait 1s
alice crashes
alice restarts
