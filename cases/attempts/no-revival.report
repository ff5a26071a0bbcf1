Contract "A bicycle for $80"

   0s  bob stops following the rules
   0s  alice sends alice's promise to bob
   1s  bob receives alice's promise
  10s  alice times out
  10s  alice sends alice's cancel-request to arbiter
  11s  arbiter receives alice's cancel-request
  11s  arbiter sends arbiter's cancellation to alice
  12s  alice receives arbiter's cancellation
  12s  alice sends alice's promise from exchange 2 and arbiter's cancellation to bob
  13s  bob receives alice's promise from exchange 2 and arbiter's cancellation
  13s  bob sends bob's promise to alice
  13s  bob sends alice's promise and bob's promise to arbiter
  13s  bob sends bob's promise from exchange 2 to alice
  13s  link alice to arbiter fails
  14s  alice receives bob's promise, and ignores it: it's from another exchange
  14s  arbiter receives alice's promise and bob's promise
  14s  arbiter sends arbiter's cancellation to bob
  14s  alice receives bob's promise from exchange 2
  14s  alice sends alice's signature from exchange 2 to bob
  15s  bob receives arbiter's cancellation
  15s  bob receives alice's signature from exchange 2
  24s  alice times out
  24s  alice sends alice's promise from exchange 2 and bob's promise from exchange 2 to arbiter
  24s  the link loses alice's promise from exchange 2 and bob's promise from exchange 2

alice is honest, is still waiting, and holds:
  alice's promise
  alice's cancel-request
  arbiter's cancellation
  alice's promise from exchange 2
  bob's promise from exchange 2
  alice's signature from exchange 2

bob is cheating, and holds:
  alice's promise
  alice's promise from exchange 2
  arbiter's cancellation
  alice's signature from exchange 2
  anything that bob cares to sign

arbiter has issued:
  arbiter's cancellation

Only bob holds a binding contract on "A bicycle for $80" from exchange 2. alice will get it on reaching the arbiter.
