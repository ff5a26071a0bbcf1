Contract "A bicycle for $80"

   0s  bob stops following the rules
   0s  alice sends alice's promise to bob
   1s  bob receives alice's promise
   1s  bob sends bob's cancel-request to arbiter
   1s  bob sends alice's promise and bob's promise on "A bicycle for $8" to arbiter
   1s  bob sends alice's promise to arbiter
   2s  arbiter receives bob's cancel-request, and refuses: only the initiator may cancel
   2s  arbiter receives alice's promise and bob's promise on "A bicycle for $8", and refuses: the promises don't match
   2s  arbiter receives alice's promise, and refuses: that isn't a request
  10s  alice times out
  10s  alice sends alice's cancel-request to arbiter
  11s  arbiter receives alice's cancel-request
  11s  arbiter sends arbiter's cancellation to alice
  12s  alice receives arbiter's cancellation

alice is honest, is released, and holds:
  alice's promise
  alice's cancel-request
  arbiter's cancellation

bob is cheating, and holds:
  alice's promise
  anything that bob cares to sign

arbiter has issued:
  arbiter's cancellation

Neither holds a binding contract.
