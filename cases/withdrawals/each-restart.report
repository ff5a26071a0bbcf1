Contract "A bicycle for $80"

   0s  alice sends alice's promise to bob
   1s  bob receives alice's promise
   1s  bob sends bob's promise to alice
   1s  alice withdraws
   1s  alice crashes
   2s  alice is down, and misses bob's promise
   4s  arbiter crashes
   4s  alice restarts
   4s  alice times out
   4s  alice sends alice's cancel-request to arbiter
   5s  arbiter is down, and misses alice's cancel-request
   6s  alice crashes
   6s  arbiter restarts
   6s  alice restarts
   6s  alice times out
   6s  alice sends alice's cancel-request to arbiter
   7s  arbiter receives alice's cancel-request
   7s  arbiter sends arbiter's cancellation to alice
   8s  alice receives arbiter's cancellation
  11s  bob times out
  11s  bob sends alice's promise and bob's promise to arbiter
  12s  arbiter receives alice's promise and bob's promise
  12s  arbiter sends arbiter's cancellation to bob
  13s  bob receives arbiter's cancellation

alice is honest, has withdrawn, is released, and holds:
  alice's promise
  alice's cancel-request
  arbiter's cancellation

bob is honest, is released, and holds:
  alice's promise
  bob's promise
  arbiter's cancellation

arbiter has issued:
  arbiter's cancellation

Neither holds a binding contract.
