Contract "A bicycle for $80"

   0s  bob withdraws
   0s  bob crashes
   0s  bob restarts
   0s  alice sends alice's promise to bob
   1s  bob receives alice's promise, and ignores it: it's no longer wanted
  10s  alice times out
  10s  alice sends alice's cancel-request to arbiter
  11s  arbiter receives alice's cancel-request
  11s  arbiter sends arbiter's cancellation to alice
  12s  alice receives arbiter's cancellation

alice is honest, is released, and holds:
  alice's promise
  alice's cancel-request
  arbiter's cancellation

bob is honest, has withdrawn, hasn't promised, and holds nothing.

arbiter has issued:
  arbiter's cancellation

Neither holds a binding contract.
