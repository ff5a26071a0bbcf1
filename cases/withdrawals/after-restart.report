Contract "A bicycle for $80"

   0s  link bob to alice takes 5s
   0s  alice sends alice's promise to bob
   1s  bob receives alice's promise
   1s  bob sends bob's promise to alice
   2s  alice crashes
   2s  alice restarts
   2s  alice withdraws
   2s  alice times out
   2s  alice sends alice's cancel-request to arbiter
   3s  arbiter receives alice's cancel-request
   3s  arbiter sends arbiter's cancellation to alice
   4s  alice receives arbiter's cancellation
   6s  alice receives bob's promise, and ignores it: it isn't expected now
  11s  bob times out
  11s  bob sends alice's promise and bob's promise to arbiter
  12s  arbiter receives alice's promise and bob's promise
  12s  arbiter sends arbiter's cancellation to bob
  13s  bob receives arbiter's cancellation

alice is honest, has withdrawn, is released, and holds:
  alice's promise
  alice's cancel-request
  arbiter's cancellation

bob is honest, is released, and holds:
  alice's promise
  bob's promise
  arbiter's cancellation

arbiter has issued:
  arbiter's cancellation

Neither holds a binding contract.
