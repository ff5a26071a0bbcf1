# Notes

## Open questions about the spec
- **Should other line separators be mistakes too, as a lone CR is?** Some editors start a new line at
  U+0085, U+2028, U+2029, a form feed or a vertical tab. After `#`, what follows one of those is still
  part of the comment, so it could look like a statement and not be played. They're accepted, since the
  ticket "Five answers that mislead" only names the CR.

## Rules that must always hold
Rules 1 to 6 hold in every one of the script's exchanges.
1. The arbiter never both cancels and completes one exchange, even if it crashes.
2. If either side holds a binding contract, an honest side that can reach the arbiter gets it too.
3. Promises over different text never combine, so an honest side is never bound to a text that it
   didn't promise.
4. An honest side that can reach the arbiter is never left waiting, whatever the other side does.
5. Nobody can use another's token without having been given it.
6. The arbiter hears nothing of an exchange in which nobody gets stuck.
7. An honest party is never bound twice. Whatever the other side does, at most one of the script's
   exchanges yields a contract that anyone holds or the arbiter completes.
8. A party that has withdrawn, and stays honest, never promises in another exchange, even after a
   restart.
9. A withdrawn Alice who is up, waiting and hasn't signed never lets time pass before she first asks
   to cancel.
10. No statement is silently dropped, and a note never changes the trace, the evidence or the outcome.
11. Every text in a report can be read back exactly.

## Other rules that a user would notice
- A cancellation voids no signatures. It only says that the arbiter will never complete that exchange.
  A cheating initiator can cancel and still swap signatures, and that contract binds.
- Choosing the outcome isn't a gain, and isn't prevented. An initiator that holds the responder's
  promise can cancel or complete. A responder that holds the initiator's has the same choice, until a
  cancel-request reaches the arbiter.
- An exchange is named by its number and not by its text, so it gets one ruling, however many texts
  are shown to the arbiter.
- A cheater may call the arbiter without being stuck, and gets a ruling. Rule 6 is about what honest
  parties do.
- There are only two parties, and a token names a role and not a person. Nothing ties an exchange's
  number to its parties, as a real arbiter would have to.
- Scripts have no size limit. The time grows as a text's size times the number of messages, to about
  6s for 400 KB and 16,000 messages. The report grows that way too, if that text isn't the contract's.
  With both settings at 100, one failed link makes 20,000 messages, and 400 KB then takes about 25s.
- Texts are compared byte for byte, once their escapes have been read. A text with half of a surrogate
  pair, such as a lone `\ud83d`, is a mistake in the script.
- `resends N` (0 to 100) and `attempts N` (1 to 100) may each come once, after any `reads` lines and
  before the other statements. N is plain digits. A `reads` after a setting is reported at the `reads`.
- A party that times out resends its latest message to the other and waits 10s, up to `resends` times
  for each message. Only then does it turn to the arbiter, unless it's an Alice who has withdrawn.
- Once Bob has signed, he answers up to `resends` repeats of Alice's signature with his own. If the
  arbiter's completion bound him first, he never signs. Other repeats are ignored.
- A restart doesn't refill the resends, and one that's stopped by `crashes before sending` is spent.
- Exchanges 1 to `attempts` are the script's own. An honest Alice who takes the cancellation of any but
  the last at once sends an offer: her promise from the next exchange, and then that cancellation.
  She does so whatever went wrong, even if Bob has a different text, unless she has withdrawn.
- An honest Bob takes an offer if it's on his text, it opens a later exchange than his, he isn't bound
  and, if he's waiting, it cancels his own exchange. So a waiting Bob who has missed one offer takes
  no later one until the arbiter has released him. An offer never expires, so a released Bob has to
  withdraw before he can safely sell to someone else.
- `PARTY withdraws` sends nothing, is saved and can't be undone. It's a mistake in the script if that
  party is cheating, is down or has already withdrawn, and the first of those that applies is reported.
- A withdrawn party makes no new promise: Alice doesn't start, and makes no offer. It ignores a promise
  or an offer that it would otherwise have taken as "no longer wanted". Any other reason comes first.
- A withdrawn Alice sends Bob nothing more, though a link may still repeat what she sent before. When
  she times out, she goes to the arbiter whatever resends she had left. She asks it to cancel, or to
  complete if she has signed, even if a crash or the link kept that signature from Bob. She can't tell
  whether he holds the contract, and if he does, a cancellation would break rule 2.
- If she's waiting and hasn't signed, she times out as soon as the clock runs after her withdrawal, and
  after each restart, even if she has already asked to cancel. Unanswered, she asks again after 20s,
  then 40s, and so on. A withdrawal leaves Bob's timer, or that of an Alice who has signed, as it was.
- An exchange that a withdrawn Bob is waiting in goes on: he resends, signs and asks to complete.
- So a party that withdraws while it's waiting may still end up bound. That includes an Alice who
  hasn't signed, if Bob's request reaches the arbiter before hers.
- A withdrawn party is honest and keeps its evidence, and the report says "has withdrawn" before its
  state. If it cheats later, it's a cheater like any other, and only the trace shows the withdrawal.
- Any other pair of tokens "isn't expected now" by an honest party, whatever its text or exchange.
- An honest party keeps its earlier evidence, but its state goes by its current exchange, and it ignores
  a single token of any other. A new exchange has fresh resends and timers.
- A party waits twice as long before each new request to the arbiter. A restart sets that back to 10s,
  or to no wait at all for a withdrawn Alice who hasn't signed.
- After a script's last line, the parties go on using their resends and attempts, and each asks the
  arbiter at most once more in each exchange. If that gets no answer, it's reported as still waiting.
- The outcome has a line for each contract, lowest exchange first, and names any exchange but the first.
- A responder that hasn't promised never times out, since it has nothing at stake.
- When things are due at the same moment, messages arrive first, in the order they were sent. Then the
  initiator times out, and then the responder.
- A change to a link doesn't affect the messages that are already on it.
- A crash takes the place of a `crashes before sending` that hasn't happened yet. One that's given
  while its node already has one waiting does nothing, so it's the later line that gets a note.
- The outcome only says "so far" while an honest party is waiting.
- A cheater is handed every token of the exchanges that aren't the script's, even ones that the arbiter
  never issued. So a report can show both a cancellation and a completion from one of those.
- The arbiter doesn't answer a request that it refuses.
- An honest party keeps only the tokens that it was waiting for, so one that comes too early or too
  late isn't in its evidence.
- A cheater that holds the other side's signature counts as holding the contract, since it can add its
  own. A cheater never turns honest again.
- An attempt to forge a token shows in the trace, and sends nothing. A line that can't be played, such
  as restarting a running node, is a mistake in the script, and no report is printed.
- A script is UTF-8, and its lines end in LF or CR LF. A CR that no LF follows is a mistake
  wherever it is, and is reported before anything else that's wrong with its line. Lines are counted by
  LFs. A script that isn't UTF-8 is refused as that, before any of its lines is read.
- A time in a script is a whole number of seconds, up to 4294967295.
