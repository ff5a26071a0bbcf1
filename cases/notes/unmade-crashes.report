Contract "A bicycle for $80"

   0s  bob crashes
   0s  bob restarts
   0s  alice sends alice's promise to bob
   1s  bob receives alice's promise
   1s  bob crashes before sending bob's promise
   2s  bob restarts
   2s  alice crashes
   2s  alice restarts
  12s  alice times out
  12s  alice sends alice's cancel-request to arbiter
  12s  bob times out
  12s  bob sends alice's promise and bob's promise to arbiter
  13s  arbiter receives alice's cancel-request
  13s  arbiter sends arbiter's cancellation to alice
  13s  arbiter receives alice's promise and bob's promise
  13s  arbiter sends arbiter's cancellation to bob
  14s  alice receives arbiter's cancellation
  14s  bob receives arbiter's cancellation

alice is honest, is released, and holds:
  alice's promise
  alice's cancel-request
  arbiter's cancellation

bob is honest, is released, and holds:
  alice's promise
  bob's promise
  arbiter's cancellation

arbiter has issued:
  arbiter's cancellation

Note: the crash on line 3 never happened.
Note: the crash on line 7 never happened.
Note: the crash on line 10 never happened.

Neither holds a binding contract.
