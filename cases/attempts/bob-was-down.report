Contract "A bicycle for $80"

   0s  bob crashes
   0s  alice sends alice's promise to bob
   1s  bob is down, and misses alice's promise
  10s  alice times out
  10s  alice sends alice's promise to bob
  11s  bob is down, and misses alice's promise
  20s  alice times out
  20s  alice sends alice's cancel-request to arbiter
  21s  arbiter receives alice's cancel-request
  21s  arbiter sends arbiter's cancellation to alice
  22s  alice receives arbiter's cancellation
  22s  alice sends alice's promise from exchange 2 and arbiter's cancellation to bob
  23s  bob is down, and misses alice's promise from exchange 2 and arbiter's cancellation
  32s  alice times out
  32s  alice sends alice's promise from exchange 2 and arbiter's cancellation to bob
  33s  bob is down, and misses alice's promise from exchange 2 and arbiter's cancellation
  42s  alice times out
  42s  alice sends alice's cancel-request from exchange 2 to arbiter
  43s  arbiter receives alice's cancel-request from exchange 2
  43s  arbiter sends arbiter's cancellation from exchange 2 to alice
  44s  alice receives arbiter's cancellation from exchange 2
  44s  alice sends alice's promise from exchange 3 and arbiter's cancellation from exchange 2 to bob
  45s  bob is down, and misses alice's promise from exchange 3 and arbiter's cancellation from exchange 2
  50s  bob restarts
  54s  alice times out
  54s  alice sends alice's promise from exchange 3 and arbiter's cancellation from exchange 2 to bob
  55s  bob receives alice's promise from exchange 3 and arbiter's cancellation from exchange 2
  55s  bob sends bob's promise from exchange 3 to alice
  56s  alice receives bob's promise from exchange 3
  56s  alice sends alice's signature from exchange 3 to bob
  57s  bob receives alice's signature from exchange 3
  57s  bob sends bob's signature from exchange 3 to alice
  58s  alice receives bob's signature from exchange 3

alice is honest, is bound, and holds:
  alice's promise
  alice's cancel-request
  arbiter's cancellation
  alice's promise from exchange 2
  alice's cancel-request from exchange 2
  arbiter's cancellation from exchange 2
  alice's promise from exchange 3
  bob's promise from exchange 3
  alice's signature from exchange 3
  bob's signature from exchange 3

bob is honest, is bound, and holds:
  alice's promise from exchange 3
  arbiter's cancellation from exchange 2
  bob's promise from exchange 3
  alice's signature from exchange 3
  bob's signature from exchange 3

arbiter has issued:
  arbiter's cancellation
  arbiter's cancellation from exchange 2

Both hold a binding contract on "A bicycle for $80" from exchange 3.
