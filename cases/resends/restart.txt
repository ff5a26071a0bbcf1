contract "A bicycle for $80"
resends 2
link alice to bob fails
wait 10s
alice crashes before sending
wait 15s
alice restarts
