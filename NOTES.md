# Notes

## Open questions about the spec
- **Does a cancellation void a contract?** Here it doesn't. A cheating initiator can cancel with the
  arbiter and still swap signatures with the responder, and the arbiter can't know. Both sides then
  hold the contract, and it binds. A cancellation only says that the arbiter will never complete
  that exchange, so it doesn't prove to anyone else that there's no contract. Voiding the contract
  instead would let the initiator back out after the responder was bound.
- **Is it a gain that one side can choose the outcome?** Here it isn't. An initiator that holds the
  responder's promise can still cancel or complete, and could show that promise to a rival bidder.
  A responder that holds the initiator's promise has the same choice, until a cancel-request reaches
  the arbiter. The spec asks only that both get the contract or neither, so that isn't prevented.
- **What is "one exchange" if a cheater promises two texts in it?** An exchange is named by its
  number and not by its text, so it gets one ruling, however many texts are shown to the arbiter.
- **Can a cheater call the arbiter without being stuck?** Here it can, and it gets a ruling, since the
  arbiter can't tell. Rule 6 is about what honest parties do.
- **Who may use an exchange's number?** Here there are only Alice and Bob, and a token names a role
  and not a person. A real arbiter would have to tie each number to its two parties, or a stranger
  could cancel their exchange as its "initiator".
- **How large can a script be?** There's no limit, but the time grows as a text's size times the
  number of messages, to about 6s for 400 KB and 16,000 messages. The report grows that way too, if
  that text isn't the contract's own. Numbering the texts would avoid both, but change the report.

## Rules that must always hold
1. The arbiter never both cancels and completes one exchange, even if it crashes.
2. If either side holds a binding contract, an honest side that can reach the arbiter gets it too.
3. Promises over different text never combine, so an honest side is never bound to a text that it
   didn't promise.
4. An honest side that can reach the arbiter is never left waiting, whatever the other side does.
5. Nobody can use another's token without having been given it.
6. The arbiter hears nothing of an exchange in which nobody gets stuck.

## Other rules that a user would notice
- Texts are compared byte for byte, once their escapes have been read. A text with half of a surrogate
  pair, such as a lone `\ud83d`, is a mistake in the script.
- The report quotes a text as a script would, with control characters and direction marks escaped.
  Letters that only look alike, and other invisible characters, are printed as they are.
- A party waits twice as long before each new request to the arbiter. A restart sets that back to 10s.
- After a script's last line, each party asks the arbiter at most once more. If that gets no answer,
  it's reported as still waiting.
- Parties never resend a message to each other. Any loss between them is left to the arbiter.
- A responder that hasn't promised never times out, since it has nothing at stake.
- When things are due at the same moment, messages arrive first, in the order they were sent. Then the
  initiator times out, and then the responder.
- A change to a link doesn't affect the messages that are already on it.
- A crash takes the place of a `crashes before sending` that hasn't happened yet.
- The outcome only says "so far" while an honest party is waiting.
- A cheater is handed every token of other exchanges, even ones that the arbiter never issued. So a
  report can show both a cancellation and a completion from one of those.
- The arbiter doesn't answer a request that it refuses.
- An honest party keeps only the tokens that it was waiting for, so one that comes too early or too
  late isn't in its evidence.
- A cheater that holds the other side's signature counts as holding the contract, since it can add its
  own. A cheater never turns honest again.
- An attempt to forge a token shows in the trace, and sends nothing. A line that can't be played, such
  as restarting a running node, is a mistake in the script, and no report is printed.
- A script is UTF-8, and its lines end in LF or CR LF. A lone CR doesn't end a line or a comment.
- A time in a script is a whole number of seconds, up to 4294967295.
