# Notes

## Rules that must always hold
Rules 1 to 6 hold in every one of the script's exchanges.
1. The arbiter never both cancels and completes one exchange, even if it crashes.
2. If either side holds a binding contract, an honest side that can reach the arbiter gets it too.
3. Promises over different text never combine, so an honest side is never bound to a text that it
   didn't promise.
4. An honest side that can reach the arbiter is never left waiting, whatever the other side does.
5. Nobody can use another's token without having been given it.
6. The arbiter hears nothing of an exchange in which nobody gets stuck.
7. An honest party is never bound twice. Whatever the other side does, at most one of the script's
   exchanges yields a contract that anyone holds or the arbiter completes.
8. A party that has withdrawn, and stays honest, never promises in another exchange, even after a
   restart.
9. A withdrawn Alice who is up, waiting and hasn't signed never lets time pass before she first asks
   to cancel.
10. No statement is silently dropped, and a note never changes the trace, the evidence or the outcome.
11. Every text in a report can be read back exactly.

## Other rules that a user would notice
These are the ones that neither SPEC.md nor README.md gives.

### The arbiter
- It knows an exchange only by its number, so one exchange gets one ruling, however many texts are
  shown. Tokens name roles, and nothing ties that number to two people, as a real arbiter would have to.
- It doesn't answer a request that it refuses.
- It rules for a cheater that isn't stuck, since rule 6 is about honest parties. So Alice can choose
  the outcome once she holds Bob's promise, and so can Bob with hers, until a cancel-request reaches
  the arbiter. That doesn't count as a gain.

### Honest parties
- A party keeps only the tokens that it's waiting for, and ignores any that are early, late or repeated,
  except the repeat that has Bob resend his signature. A Bob whom the arbiter has bound never signs.
- A pair of tokens that isn't an offer "isn't expected now", whatever its text or exchange. A message
  is only "no longer wanted" if there's no other reason to ignore it.
- Alice makes an offer whatever went wrong, even if Bob has a different text. A waiting Bob who has
  missed one takes no later one until the arbiter has released him. An offer never expires, so a
  released Bob has to withdraw before he can safely sell to someone else.
- A withdrawn Alice has signed if she has saved her signature, even if it never reached Bob, since she
  can't tell whether it did. A link may still repeat what she sent before she withdrew.

### Cheaters
- A cheater never turns honest again. If it had withdrawn, only the trace still shows that.
- One that holds the other side's signature counts as holding the contract, since it can add its own.
- An attempt to forge a token shows in the trace, and sends nothing.
- The tokens that it's handed include rulings that the arbiter never issued. So a report can show both
  a cancellation and a completion from an exchange that isn't the script's.

### Time
- A party that hasn't promised never times out. One that has asked the arbiter waits twice as long
  before each new request, with no limit. A restart sets that back to 10s. For a withdrawn Alice who
  hasn't signed, her withdrawal and each restart set it to no wait at all, even if she has already asked.
- When things are due at the same moment, messages arrive first, in the order they were sent. Then
  Alice starts or times out, and then Bob times out.

### Scripts
- A script is UTF-8. Its texts are compared byte for byte, once their escapes have been read, and half
  of a surrogate pair, such as a lone `\ud83d`, is a mistake.
- A setting is plain digits, and a time is a whole number of seconds, up to 4294967295.
- A line that can't be played, such as restarting a running node, is a mistake, and no report is printed.
- Only one mistake is reported. Bad UTF-8 comes before any line's, and a lone CR before any other in its
  line. A `reads` after a setting is reported at the `reads`. A withdrawal is refused first for
  cheating, then for being down, and then for being the second.
- Scripts have no size limit. The time grows as a text's size times the number of messages, to about
  6s for 400 KB and 16,000 messages. The report grows that way too, if that text isn't the contract's.
  With both settings at 100, one failed link makes 20,000 messages, and 400 KB then takes about 25s.

### Reports
- The outcome has a line for each contract, lowest exchange first, and names any exchange but the first.
  If there's none, it says "so far" just when an honest party is still waiting.
