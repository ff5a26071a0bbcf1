Contract "A bicycle for $80"

   0s  alice sends alice's promise to bob
   1s  bob receives alice's promise
   1s  bob sends bob's promise to alice
   1s  bob withdraws
   2s  alice receives bob's promise
   2s  alice sends alice's signature to bob
   3s  bob receives alice's signature
   3s  bob sends bob's signature to alice
   4s  alice receives bob's signature

alice is honest, is bound, and holds:
  alice's promise
  bob's promise
  alice's signature
  bob's signature

bob is honest, has withdrawn, is bound, and holds:
  alice's promise
  bob's promise
  alice's signature
  bob's signature

arbiter has issued nothing.

Both hold a binding contract on "A bicycle for $80".
