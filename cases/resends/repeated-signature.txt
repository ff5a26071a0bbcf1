contract "A bicycle for $80"
resends 1
wait 2s
link bob to alice fails
wait 1s
link bob to alice works
wait 20s
link alice to bob repeats
