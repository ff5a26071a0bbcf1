Contract "A bicycle for $80"

   0s  alice sends alice's promise to bob
   1s  bob receives alice's promise
   1s  bob sends bob's promise to alice
   1s  alice stops following the rules
   1s  alice sends alice's cancel-request to arbiter
   2s  alice receives bob's promise
   2s  arbiter receives alice's cancel-request
   2s  arbiter sends arbiter's cancellation to alice
   3s  alice receives arbiter's cancellation
  11s  bob times out
  11s  bob sends alice's promise and bob's promise to arbiter
  12s  arbiter receives alice's promise and bob's promise
  12s  arbiter sends arbiter's cancellation to bob
  13s  bob receives arbiter's cancellation
  21s  bob withdraws
  21s  alice sends alice's promise on "A bicycle for $90" from exchange 2 and arbiter's cancellation to bob
  21s  alice sends alice's promise from exchange 2 and arbiter's cancellation to bob
  22s  bob receives alice's promise on "A bicycle for $90" from exchange 2 and arbiter's cancellation, and ignores it: it's on a different text
  22s  bob receives alice's promise from exchange 2 and arbiter's cancellation, and ignores it: it's no longer wanted

alice is cheating, and holds:
  alice's promise
  bob's promise
  arbiter's cancellation
  anything that alice cares to sign

bob is honest, has withdrawn, is released, and holds:
  alice's promise
  bob's promise
  arbiter's cancellation

arbiter has issued:
  arbiter's cancellation

Neither holds a binding contract.
