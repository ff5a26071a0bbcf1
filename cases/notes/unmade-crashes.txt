contract "A bicycle for $80"
# Only line 6 makes a crash.
bob crashes before sending
bob crashes
bob restarts
bob crashes before sending
bob crashes before sending
wait 2s
bob restarts
alice crashes before sending
alice crashes
alice restarts
