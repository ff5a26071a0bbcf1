# Notes

## Open questions about the spec
- **Does a cancellation void a contract?** Here it doesn't. A cheating initiator can cancel with the
  arbiter and still swap signatures with the responder, and the arbiter can't know. Both sides then
  hold the contract, and it binds. A cancellation only says that the arbiter will never complete
  that exchange.
- **What is "one exchange" if a cheater promises two texts in it?** An exchange is named by its
  number and not by its text, so it gets one ruling, however many texts are shown to the arbiter.

## Rules that must always hold
1. The arbiter never both cancels and completes one exchange, even if it crashes.
2. If either side holds a binding contract, an honest side that can reach the arbiter gets it too.
3. Promises over different text never combine, so an honest side is never bound to a text that it
   didn't promise.
4. An honest side that can reach the arbiter is never left waiting, whatever the other side does.
5. Nobody can use another's token without having been given it.
6. The arbiter hears nothing of an exchange in which nobody gets stuck.
