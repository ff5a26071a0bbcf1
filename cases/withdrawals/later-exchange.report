Contract "A bicycle for $80"

   0s  bob crashes
   0s  alice sends alice's promise to bob
   1s  bob is down, and misses alice's promise
  10s  alice times out
  10s  alice sends alice's promise to bob
  11s  bob is down, and misses alice's promise
  20s  alice times out
  20s  alice sends alice's cancel-request to arbiter
  21s  arbiter receives alice's cancel-request
  21s  arbiter sends arbiter's cancellation to alice
  22s  alice receives arbiter's cancellation
  22s  alice sends alice's promise from exchange 2 and arbiter's cancellation to bob
  23s  bob is down, and misses alice's promise from exchange 2 and arbiter's cancellation
  25s  alice withdraws
  25s  link alice to arbiter fails
  25s  alice times out
  25s  alice sends alice's cancel-request from exchange 2 to arbiter
  25s  the link loses alice's cancel-request from exchange 2
  35s  link alice to arbiter works
  45s  alice times out
  45s  alice sends alice's cancel-request from exchange 2 to arbiter
  46s  arbiter receives alice's cancel-request from exchange 2
  46s  arbiter sends arbiter's cancellation from exchange 2 to alice
  47s  alice receives arbiter's cancellation from exchange 2

alice is honest, has withdrawn, is released, and holds:
  alice's promise
  alice's cancel-request
  arbiter's cancellation
  alice's promise from exchange 2
  alice's cancel-request from exchange 2
  arbiter's cancellation from exchange 2

bob is honest, hasn't promised, and holds nothing.

arbiter has issued:
  arbiter's cancellation
  arbiter's cancellation from exchange 2

Neither holds a binding contract.
