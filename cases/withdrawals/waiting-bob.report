Contract "A bicycle for $80"

   0s  link bob to alice fails
   0s  alice sends alice's promise to bob
   1s  bob receives alice's promise
   1s  bob sends bob's promise to alice
   1s  the link loses bob's promise
   5s  bob withdraws
   5s  link bob to alice works
  10s  alice times out
  10s  alice sends alice's cancel-request to arbiter
  11s  arbiter receives alice's cancel-request
  11s  arbiter sends arbiter's cancellation to alice
  11s  bob times out
  11s  bob sends alice's promise and bob's promise to arbiter
  12s  alice receives arbiter's cancellation
  12s  alice sends alice's promise from exchange 2 and arbiter's cancellation to bob
  12s  arbiter receives alice's promise and bob's promise
  12s  arbiter sends arbiter's cancellation to bob
  13s  bob receives alice's promise from exchange 2 and arbiter's cancellation, and ignores it: it's no longer wanted
  13s  bob receives arbiter's cancellation
  22s  alice times out
  22s  alice sends alice's cancel-request from exchange 2 to arbiter
  23s  arbiter receives alice's cancel-request from exchange 2
  23s  arbiter sends arbiter's cancellation from exchange 2 to alice
  24s  alice receives arbiter's cancellation from exchange 2

alice is honest, is released, and holds:
  alice's promise
  alice's cancel-request
  arbiter's cancellation
  alice's promise from exchange 2
  alice's cancel-request from exchange 2
  arbiter's cancellation from exchange 2

bob is honest, has withdrawn, is released, and holds:
  alice's promise
  bob's promise
  arbiter's cancellation

arbiter has issued:
  arbiter's cancellation
  arbiter's cancellation from exchange 2

Neither holds a binding contract.
