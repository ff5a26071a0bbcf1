contract "A bicycle for $80"
attempts 3
resends 1
bob crashes
wait 50s
bob restarts
