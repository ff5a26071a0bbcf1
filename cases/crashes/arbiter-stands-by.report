Contract "A bicycle for $80"

   0s  link bob to alice fails
   0s  alice sends alice's promise to bob
   1s  bob receives alice's promise
   1s  bob sends bob's promise to alice
   1s  the link loses bob's promise
  10s  alice times out
  10s  alice sends alice's cancel-request to arbiter
  11s  arbiter receives alice's cancel-request
  11s  arbiter crashes before sending arbiter's cancellation
  11s  bob times out
  11s  bob sends alice's promise and bob's promise to arbiter
  12s  arbiter is down, and misses alice's promise and bob's promise
  20s  arbiter restarts
  20s  link alice to arbiter takes 5s
  30s  alice times out
  30s  alice sends alice's cancel-request to arbiter
  31s  bob times out
  31s  bob sends alice's promise and bob's promise to arbiter
  32s  arbiter receives alice's promise and bob's promise
  32s  arbiter sends arbiter's cancellation to bob
  33s  bob receives arbiter's cancellation
  35s  arbiter receives alice's cancel-request
  35s  arbiter sends arbiter's cancellation to alice
  36s  alice receives arbiter's cancellation

alice is honest, is released, and holds:
  alice's promise
  alice's cancel-request
  arbiter's cancellation

bob is honest, is released, and holds:
  alice's promise
  bob's promise
  arbiter's cancellation

arbiter has issued:
  arbiter's cancellation

Neither holds a binding contract.
