contract "A bicycle for $80"
alice withdraws
alice crashes
wait 5s
alice restarts
