Contract "A bicycle for $80"

   0s  alice stops following the rules
   0s  bob stops following the rules
   0s  bob sends bob's signature from exchange 2 to alice
   0s  alice sends alice's signature from exchange 2 to bob
   0s  alice sends alice's signature on "A bicycle for $90" to bob
   1s  alice receives bob's signature from exchange 2
   1s  bob receives alice's signature from exchange 2
   1s  bob receives alice's signature on "A bicycle for $90"

alice is cheating, and holds:
  bob's signature from exchange 2
  anything that alice cares to sign

bob is cheating, and holds:
  alice's signature from exchange 2
  alice's signature on "A bicycle for $90"
  anything that bob cares to sign

arbiter has issued nothing.

Only bob holds a binding contract on "A bicycle for $90". alice cheated, and isn't owed a copy.
Both hold a binding contract on "A bicycle for $80" from exchange 2.
