Contract "A bicycle for $80"

   0s  alice sends alice's promise to bob
   1s  bob receives alice's promise
   1s  bob sends bob's promise to alice
   1s  alice stops following the rules
   1s  alice can't forge arbiter's cancellation from exchange 2, and sends nothing
   1s  alice sends alice's cancel-request from exchange 2 to arbiter
   2s  alice receives bob's promise
   2s  arbiter receives alice's cancel-request from exchange 2
   2s  arbiter sends arbiter's cancellation from exchange 2 to alice
   3s  alice receives arbiter's cancellation from exchange 2
   3s  alice sends alice's promise from exchange 3 and arbiter's cancellation from exchange 2 to bob
   3s  alice sends alice's promise from exchange 2 to bob
   4s  bob receives alice's promise from exchange 3 and arbiter's cancellation from exchange 2, and ignores it: it isn't expected now
   4s  bob receives alice's promise from exchange 2, and ignores it: it's from another exchange
  11s  bob times out
  11s  bob sends alice's promise and bob's promise to arbiter
  12s  arbiter receives alice's promise and bob's promise
  12s  arbiter sends arbiter's completion to bob
  13s  bob receives arbiter's completion

alice is cheating, and holds:
  alice's promise
  bob's promise
  arbiter's cancellation from exchange 2
  anything that alice cares to sign

bob is honest, is bound, and holds:
  alice's promise
  bob's promise
  arbiter's completion

arbiter has issued:
  arbiter's cancellation from exchange 2
  arbiter's completion

Only bob holds a binding contract on "A bicycle for $80". alice cheated, and isn't owed a copy.
