Contract "A bicycle for $80"

   0s  alice withdraws
   0s  alice crashes
   5s  alice restarts

alice is honest, has withdrawn, hasn't promised, and holds nothing.

bob is honest, hasn't promised, and holds nothing.

arbiter has issued nothing.

Neither holds a binding contract.
