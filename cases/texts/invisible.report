Contract "A bicycle for $80"

   0s  alice sends alice's promise on "A bicycle for\u00a0$80\u200b\udb40\udc41 é" to bob
   1s  bob receives alice's promise on "A bicycle for\u00a0$80\u200b\udb40\udc41 é", and ignores it: it's on a different text
  10s  alice times out
  10s  alice sends alice's cancel-request to arbiter
  11s  arbiter receives alice's cancel-request
  11s  arbiter sends arbiter's cancellation to alice
  12s  alice receives arbiter's cancellation

alice is honest, is released, and holds:
  alice's promise on "A bicycle for\u00a0$80\u200b\udb40\udc41 é"
  alice's cancel-request
  arbiter's cancellation

bob is honest, hasn't promised, and holds nothing.

arbiter has issued:
  arbiter's cancellation

Neither holds a binding contract.
