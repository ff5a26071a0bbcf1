# Reviews

## 2027-01-07, after "Let a party withdraw"
**No bug found.**

### What was tried
- 100,000 random scripts of delays, losses, repeats, crashes, cheating, resends, attempts and
  withdrawals, through the built program. Each report matched that of a separate model in Python, byte
  for byte. In none was an honest party bound twice, to another text, or after it had withdrawn and
  stopped waiting, and none that could reach the arbiter was left waiting or without the contract.
- About 90 odd scripts: a byte order mark, CR, NUL, escapes and surrogates, `#` in a text, numbers at
  and past their limits, cut-off lines and withdrawals that have to be refused. Also a missing file, a
  folder, closed input and output, and the program's own report as a script.
- Large scripts: a 20 MB text, 200,000 texts or exchanges, and 20,000 restarts with the longest waits.
  Each took under a second. Question 5 has the slow case.
- Two slips, planted in a scratch copy. With either, all 177 claims were still proved, and the tests
  failed. In one, the line `alice withdraws` sent her first promise. In the other, a withdrawn Alice
  answered Bob's promise by repeating her own.

### Questions for the owner, all since closed
README.md or NOTES.md names each of these, but each could hurt a user. Every script begins with
`contract "c"`, and a `/` separates its lines.

1. **Should a withdrawn Alice complete a contract whose signature never left her?** This is the worst
   case of the open question in NOTES.md. `wait 1s / alice crashes before sending / wait 1s /
   bob crashes / alice restarts / alice withdraws` ends with Alice bound by her own request, while Bob
   is down and has never seen her signature. Point 3 of the ticket has her ask to cancel. But after a
   restart she can't tell whether the signature went out, and if it did, canceling would break SPEC.md.
2. **Should a withdrawal that comes too late be refused, or be marked in the trace?**
   `wait 1s / bob withdraws` ends with both bound, since Bob signs 2s after he has withdrawn. And with
   `wait 1s / alice withdraws / bob cheats / wait 5s / bob sends alice's promise and bob's promise to
   arbiter`, Alice is bound without having signed, since she doesn't ask to cancel until 10s. Both
   follow the ticket. A party that sells to someone else as soon as it withdraws may sell twice.
3. **Should the report say when a token isn't from one of the script's exchanges?** After
   `alice withdraws / bob cheats / bob sends alice's promise from exchange 2 and bob's promise from
   exchange 2 to arbiter`, Bob holds "arbiter's completion from exchange 2", though Alice never
   promised. The outcome is "Neither holds a binding contract", with no word on why that completion
   doesn't count. Someone who only forgot `attempts 2` could take this for a successful forgery.
4. **Should the wait between requests to the arbiter stop doubling?** With `bob crashes /
   arbiter crashes / wait 86400s / arbiter restarts / wait 86400s`, the arbiter is back after a day,
   and Alice waits 21 hours more before she asks it again.
5. **Is the cost of a long text acceptable?** With `resends 100 / attempts 100 / link bob to alice
   fails`, a contract of 400 KB takes 21s. With both settings at 100, if Alice `reads` a 40 KB text
   that isn't the contract's, the report is 815 MB.
6. **Should a lone CR in a comment be a mistake?** `contract "c" # sale`, a CR and `bob cheats` is read
   as one line, so Bob stays honest, with no warning.
7. **Should the report escape invisible characters?** With `bob reads "c\u200b"`, Bob ignores Alice's
   promise as "on a different text". Wherever the report quotes his text, it looks just like hers.

The owner has already settled one more, which was tried again: a cheating Alice can hold both a
cancellation and a binding contract (examples/cancel-then-sign.txt).

## 2027-01-07, a second look
**No bug found.** This review looked where the one above didn't, and didn't check "What's proved" again.

### What was tried
- The tickets' "gives today's report", against builds of the commits before them: 15,000 random scripts
  with no withdrawal, and 15,000 with no setting either. The reports, errors and exit codes were the
  same. The 16 given cases also pass through the built program.
- Every script of up to five lines, from 14 waits, withdrawals, crashes before sending, restarts and
  link faults, with `resends 1` and `attempts 2`: about 150,000, counting those that are refused. No
  withdrawn party made a new promise, a withdrawn Alice sent Bob nothing, and each outcome agreed with
  the parties' states.
- Changes that mustn't matter, on about 13,000 scripts each. Splitting every `wait` in two, adding tabs,
  comments and CR LF, and using a text that looks like a statement or an outcome changed only the quoted
  text. A last `wait 100000s` changed nobody's evidence, no ruling and no outcome.
- One text with every Unicode character, both escaped and raw. The two spellings were the same text,
  which was read back exactly from the report, with no raw control character or direction override.
- Scripts meant to be slow: 200,000 contracts between two cheaters, rulings, messages arriving in
  reverse order, or texts that differ only in the middle. Each took under 2s. Also `resends 100` and
  `attempts 100` with links that take 0s or 4294967295s, and exchange numbers at the ends of their range.
- A script reached through a link, a broken link, a loop of links, a slow named pipe and `/dev/stdin`.
  Also UTF-16, the same script twice, a file name that isn't UTF-8, a report added to its own script,
  pipes that don't block, and an output file that reaches its size limit.

### Questions for the owner, all since closed
These add to the seven above, and are written the same way. Each follows README.md and NOTES.md.

8. **Should a restart put off a withdrawn Alice's request to cancel?** `wait 1s / alice withdraws` ends
   with both released. Add `wait 1s / alice crashes / alice restarts`, and both are bound, though she
   never signed, was down for no time and Bob is honest. The restart moves her timeout from 10s to 12s,
   so his request gets there first. Unlike question 2, this takes no cheater and no late withdrawal.
9. **Should a Bob whom the arbiter has bound still answer Alice's signature?** With `link alice to
   arbiter fails / wait 1s / link alice to bob takes 12s`, only Bob holds the contract. He ignores her
   signature at 14s, though both are honest and his link to her works. She's bound, and has nothing to
   show for it until she can reach the arbiter. SPEC.md promises her no more than that.
10. **Should one lost offer be able to waste every later attempt?** Take `attempts 100 / link bob to
    arbiter fails / link bob to alice fails / wait 2s / link bob to alice works / link alice to bob
    fails / wait 11s / link alice to bob works`. From 13s on, the two willing parties' links both work.
    But Bob, still waiting in exchange 1, ignores 98 offers, the arbiter cancels all 100 exchanges, and
    there's no contract. That's point 6 of "Ride out a bad network", but against that ticket's aim.
11. **Should the trace show a `crashes before sending` that's dropped?** With `bob crashes before
    sending / bob crashes / bob restarts`, Bob sends both his messages, and the report has no sign of
    the first line. Giving that line twice in a row makes one crash, also with no warning. Someone could
    believe that they had tried a fault that never happened.

## 2027-01-07, the owner's answers
The ticket "Five answers that mislead" closed all eleven questions. README.md and NOTES.md have the rules.

**Settled as built:**
- 1: An Alice who withdraws after signing asks to complete, even if her signature never left her.
- 2: A late withdrawal is accepted, and may end with that party bound.
- 4: The wait between requests keeps doubling.
- 5: A long text's cost stays a stated limit.
- 9: A Bob whom the arbiter has bound never signs.
- 10: A waiting Bob leaves his exchange only on its own cancellation.

**Changed:**
- 3 and 11: The report notes an exchange that isn't the script's, and a crash that never happened.
- 6: A lone CR is a mistake in the script.
- 7: The report escapes the invisible characters that README.md lists.
- 8: A withdrawn Alice who hasn't signed asks to cancel at once, and again after each restart. That also
  saves her in the second script of question 2.
