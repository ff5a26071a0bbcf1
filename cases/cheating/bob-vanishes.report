Contract "A bicycle for $80"

   0s  alice sends alice's promise to bob
   1s  bob receives alice's promise
   1s  bob sends bob's promise to alice
   2s  alice receives bob's promise
   2s  alice sends alice's signature to bob
   2s  bob stops following the rules
   3s  bob receives alice's signature
  12s  alice times out
  12s  alice sends alice's promise and bob's promise to arbiter
  13s  arbiter receives alice's promise and bob's promise
  13s  arbiter sends arbiter's completion to alice
  14s  alice receives arbiter's completion

alice is honest, is bound, and holds:
  alice's promise
  bob's promise
  alice's signature
  arbiter's completion

bob is cheating, and holds:
  alice's promise
  bob's promise
  alice's signature
  anything that bob cares to sign

arbiter has issued:
  arbiter's completion

Both hold a binding contract on "A bicycle for $80".
