contract "A bicycle for $80"
wait 1s
bob withdraws
