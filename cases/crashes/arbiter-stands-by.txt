contract "A bicycle for $80"
link bob to alice fails
arbiter crashes before sending
wait 20s
arbiter restarts
link alice to arbiter takes 5s
