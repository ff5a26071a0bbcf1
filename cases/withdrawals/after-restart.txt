contract "A bicycle for $80"
link bob to alice takes 5s
wait 2s
alice crashes
alice restarts
alice withdraws
