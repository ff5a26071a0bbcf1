Contract "A bicycle for $80"

   0s  alice sends alice's promise to bob
   1s  bob receives alice's promise
   1s  bob sends bob's promise to alice
   2s  alice receives bob's promise
   2s  alice sends alice's signature to bob
   2s  link bob to alice fails
   3s  bob receives alice's signature
   3s  bob sends bob's signature to alice
   3s  the link loses bob's signature
   3s  link bob to alice works
  12s  alice times out
  12s  alice sends alice's signature to bob
  13s  bob receives alice's signature
  13s  bob sends bob's signature to alice
  14s  alice receives bob's signature
  23s  link alice to bob repeats
  24s  bob receives alice's signature, and ignores it: it isn't expected now

alice is honest, is bound, and holds:
  alice's promise
  bob's promise
  alice's signature
  bob's signature

bob is honest, is bound, and holds:
  alice's promise
  bob's promise
  alice's signature
  bob's signature

arbiter has issued nothing.

Both hold a binding contract on "A bicycle for $80".
