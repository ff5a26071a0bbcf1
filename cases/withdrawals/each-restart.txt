contract "A bicycle for $80"
wait 1s
alice withdraws
alice crashes
wait 3s
arbiter crashes
alice restarts
wait 2s
alice crashes
arbiter restarts
alice restarts
