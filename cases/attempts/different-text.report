Contract "A bicycle for $80"

   0s  alice sends alice's promise to bob
   1s  bob receives alice's promise, and ignores it: it's on a different text
  10s  alice times out
  10s  alice sends alice's cancel-request to arbiter
  11s  arbiter receives alice's cancel-request
  11s  arbiter sends arbiter's cancellation to alice
  12s  alice receives arbiter's cancellation
  12s  alice sends alice's promise from exchange 2 and arbiter's cancellation to bob
  13s  bob receives alice's promise from exchange 2 and arbiter's cancellation, and ignores it: it's on a different text
  22s  alice times out
  22s  alice sends alice's cancel-request from exchange 2 to arbiter
  23s  arbiter receives alice's cancel-request from exchange 2
  23s  arbiter sends arbiter's cancellation from exchange 2 to alice
  24s  alice receives arbiter's cancellation from exchange 2

alice is honest, is released, and holds:
  alice's promise
  alice's cancel-request
  arbiter's cancellation
  alice's promise from exchange 2
  alice's cancel-request from exchange 2
  arbiter's cancellation from exchange 2

bob is honest, hasn't promised, and holds nothing.

arbiter has issued:
  arbiter's cancellation
  arbiter's cancellation from exchange 2

Neither holds a binding contract.
