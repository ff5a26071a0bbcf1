Contract "A bicycle for $80"

   0s  alice withdraws
   0s  bob stops following the rules
   0s  bob sends bob's signature from exchange 10 to alice
   0s  bob sends alice's promise from exchange 2 and bob's promise from exchange 2 to arbiter
   0s  bob can't forge alice's promise, and sends nothing
   1s  alice receives bob's signature from exchange 10, and ignores it: it's from another exchange
   1s  arbiter receives alice's promise from exchange 2 and bob's promise from exchange 2
   1s  arbiter sends arbiter's completion from exchange 2 to bob
   2s  bob receives arbiter's completion from exchange 2

alice is honest, has withdrawn, hasn't promised, and holds nothing.

bob is cheating, and holds:
  arbiter's completion from exchange 2
  anything that bob cares to sign

arbiter has issued:
  arbiter's completion from exchange 2

Note: the crash on line 7 never happened.
Note: exchange 2 isn't one of this script's, so its tokens make no contract.
Note: exchange 10 isn't one of this script's, so its tokens make no contract.

Neither holds a binding contract.
