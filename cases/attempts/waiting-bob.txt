contract "A bicycle for $80"
attempts 2
link bob to alice fails
wait 1s
link bob to alice works
