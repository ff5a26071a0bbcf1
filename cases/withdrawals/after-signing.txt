contract "A bicycle for $80"
resends 2
wait 2s
alice withdraws
link bob to alice fails
