contract "A bicycle for $80"
bob withdraws
bob crashes
bob restarts
