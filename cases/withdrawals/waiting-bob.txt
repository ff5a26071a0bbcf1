contract "A bicycle for $80"
attempts 2
link bob to alice fails
wait 5s
bob withdraws
link bob to alice works
