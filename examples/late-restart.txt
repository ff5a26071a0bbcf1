# Alice signs and crashes, so she misses Bob's signature. An hour later she gets the contract from
# the arbiter.
contract "Alice sells Bob her bicycle for $80"
wait 2s
alice crashes
wait 3600s
alice restarts
