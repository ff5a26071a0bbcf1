contract "A bicycle for $80"
resends 1
attempts 3
bob crashes
wait 25s
alice withdraws
link alice to arbiter fails
wait 10s
link alice to arbiter works
