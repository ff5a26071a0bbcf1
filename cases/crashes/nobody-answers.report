Contract "A bicycle for $80"

   0s  bob crashes
   0s  arbiter crashes
   0s  alice sends alice's promise to bob
   1s  bob is down, and misses alice's promise
  10s  alice times out
  10s  alice sends alice's cancel-request to arbiter
  11s  arbiter is down, and misses alice's cancel-request
  30s  alice times out
  30s  alice sends alice's cancel-request to arbiter
  31s  arbiter is down, and misses alice's cancel-request
  70s  alice times out
  70s  alice sends alice's cancel-request to arbiter
  71s  arbiter is down, and misses alice's cancel-request
 150s  alice times out
 150s  alice sends alice's cancel-request to arbiter
 151s  arbiter is down, and misses alice's cancel-request

alice is honest, is still waiting, and holds:
  alice's promise
  alice's cancel-request

bob is honest, hasn't promised, and holds nothing.

arbiter has issued nothing.

Neither holds a binding contract so far.
