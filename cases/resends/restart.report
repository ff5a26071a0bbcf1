Contract "A bicycle for $80"

   0s  link alice to bob fails
   0s  alice sends alice's promise to bob
   0s  the link loses alice's promise
  10s  alice times out
  10s  alice sends alice's promise to bob
  10s  the link loses alice's promise
  20s  alice times out
  20s  alice crashes before sending alice's promise
  25s  alice restarts
  35s  alice times out
  35s  alice sends alice's cancel-request to arbiter
  36s  arbiter receives alice's cancel-request
  36s  arbiter sends arbiter's cancellation to alice
  37s  alice receives arbiter's cancellation

alice is honest, is released, and holds:
  alice's promise
  alice's cancel-request
  arbiter's cancellation

bob is honest, hasn't promised, and holds nothing.

arbiter has issued:
  arbiter's cancellation

Neither holds a binding contract.
