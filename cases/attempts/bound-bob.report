Contract "A bicycle for $80"

   0s  alice sends alice's promise to bob
   1s  bob receives alice's promise
   1s  bob sends bob's promise to alice
   1s  alice stops following the rules
   1s  alice sends alice's cancel-request to arbiter
   2s  alice receives bob's promise
   2s  arbiter receives alice's cancel-request
   2s  arbiter sends arbiter's cancellation to alice
   3s  alice receives arbiter's cancellation
   3s  alice sends alice's signature to bob
   3s  alice sends alice's promise from exchange 2 and arbiter's cancellation to bob
   4s  bob receives alice's signature
   4s  bob sends bob's signature to alice
   4s  bob receives alice's promise from exchange 2 and arbiter's cancellation, and ignores it: it isn't expected now
   5s  alice receives bob's signature

alice is cheating, and holds:
  alice's promise
  bob's promise
  arbiter's cancellation
  bob's signature
  anything that alice cares to sign

bob is honest, is bound, and holds:
  alice's promise
  bob's promise
  alice's signature
  bob's signature

arbiter has issued:
  arbiter's cancellation

Both hold a binding contract on "A bicycle for $80".
