# Both Sign or Neither

This program simulates a fair way for two people to sign a contract over a network. They sign directly,
and call a third party only when they're stuck, so neither gains by vanishing or lying halfway through.
You give it a script of delays, crashes and cheating. It prints what happened, and the evidence that
each side ends up holding.

- **Alice** is the party who opens the exchange. The code calls her the initiator.
- **Bob** is the party who answers her. The code calls him the responder.
- **The arbiter** is a server that both trust. If one of them is left waiting and asks it, it either
  cancels the exchange or completes the contract.

## Running it
This script is examples/bob-vanishes.txt:

```
# Bob takes Alice's signature, and never sends his own.
contract "Alice sells Bob her bicycle for $80"
wait 2s
bob cheats
```

Build the program and play the script, from the top of the project:

```sh
stet build
tmp/main examples/bob-vanishes.txt
```

The program prints this report:

```
Contract "Alice sells Bob her bicycle for $80"

   0s  alice sends alice's promise to bob
   1s  bob receives alice's promise
   1s  bob sends bob's promise to alice
   2s  alice receives bob's promise
   2s  alice sends alice's signature to bob
   2s  bob stops following the rules
   3s  bob receives alice's signature
  12s  alice times out
  12s  alice sends alice's promise and bob's promise to arbiter
  13s  arbiter receives alice's promise and bob's promise
  13s  arbiter sends arbiter's completion to alice
  14s  alice receives arbiter's completion

alice is honest, is bound, and holds:
  alice's promise
  bob's promise
  alice's signature
  arbiter's completion

bob is cheating, and holds:
  alice's promise
  bob's promise
  alice's signature
  anything that bob cares to sign

arbiter has issued:
  arbiter's completion

Both hold a binding contract on "Alice sells Bob her bicycle for $80".
```

The report begins with the trace, which says what happened at each second. Bob goes quiet just as
Alice's signature is on its way. He can add his own, so he has a contract. But Alice times out and shows
the arbiter both promises, so she gets the contract too.

If you name no file, the program reads the script from standard input. There are more scripts in
examples/.

The program exits with 0 after a report, whatever the outcome, with 1 for a mistake in the script, with
2 for a wrong option or a file that can't be read, and with 3 if the report couldn't be written. A closed
pipe, as with `| head`, ends it with 141.

## The protocol
The parties follow Asokan, Shoup and Waidner's optimistic contract signing. They send each other
**tokens**, which stand in for signed statements, so there's no cryptography. One try at signing is an
**exchange**, and if nothing goes wrong it takes four messages:

1. Alice sends her promise.
2. Bob sends his promise.
3. Alice sends her signature.
4. Bob sends his signature.

If Alice times out before she has Bob's promise, she asks the arbiter to **cancel**, and never signs
after that. If either times out holding both promises, they ask it to **complete**. The first valid
request decides the exchange, and every later one gets the same ruling.

A **binding contract** is both signatures on one text, or the arbiter's completion. Promises alone
never bind. A cancellation voids no signatures, and only says that the arbiter will never complete that
exchange. The report calls an honest party **bound** once it holds a contract, **released** once it holds
a cancellation, and **waiting** if it has promised and holds neither.

## Trying again
Two settings help willing parties through a bad network.

**`resends N`** lets an honest party resend each of its messages to the other N times. When it times
out, it resends its latest message and waits another 10s, and only turns to the arbiter when it has no
resends left. Once Bob has signed he never times out, so he resends his signature whenever Alice's is
repeated. The count is saved: a restart doesn't refill it, and a resend that a crash stops is spent.

**`attempts N`** makes exchanges 1 to N the script's own, each with its own ruling. When Alice takes the
cancellation of any but the last, she sends Bob an **offer**: her promise from the next exchange, and
then that cancellation. Bob takes it if it's on his text, it opens a later exchange than his, he isn't
bound and, if he's waiting, it cancels his own exchange. The new exchange goes on like the first, with
fresh resends and timers. A party keeps its earlier evidence, but ignores a single token that isn't of
its current exchange, and that exchange decides whether it's waiting, bound or released.

```
contract "Alice sells Bob her bicycle for $80"
resends 1
attempts 2
link alice to bob fails
wait 25s
link alice to bob works
```
Alice's promise is lost at 0s and again at 10s, so she cancels. Her offer is lost at 22s, but she
resends it at 32s, and the report ends with:

    Both hold a binding contract on "Alice sells Bob her bicycle for $80" from exchange 2.

## Withdrawing
**`PARTY withdraws`** makes an honest party back out for good. The line itself sends nothing. From then
on, even after a restart, the party makes no new promise: Alice doesn't start or make an offer, and
either party ignores a promise or an offer that it would have taken, since "it's no longer wanted". It's
still honest and keeps its evidence, and the report says so:

    bob is honest, has withdrawn, is released, and holds:

Withdrawing doesn't take back a promise, so a party that's **waiting may still end up bound**:

- Alice sends Bob nothing more. She times out as soon as the clock runs, and again after each restart,
  and asks the arbiter to cancel, whatever resends she has left. Unanswered, she asks again after 20s,
  then 40s, and so on. She takes its answer, which is a completion if Bob's request got there first.
- If Alice has already signed, her timer runs on, and then she asks it to complete instead. Bob may hold
  the contract by then, and a cancellation would leave her without it.
- Only Alice may cancel, so an exchange that Bob is waiting in goes on as usual.

Once a withdrawn party is released, or if it never promised, it can safely deal with someone else.

## Scripts
A script has one statement on each line, and `#` begins a comment.

Lines take effect in order, and only `wait` moves the clock. Alice starts at 0s, as soon as the clock
runs. A message takes 1s, and a party times out after 10s. After the last line, the run goes on until
nothing more can happen: the parties use their resends and attempts, and each asks the arbiter at most
once more in each exchange.

Only LF and CR LF end a line. Any other carriage return is a mistake, even in a comment. U+0085,
U+2028, U+2029, a form feed or a vertical tab in a comment is part of that comment, even if your editor
starts a new line there.

A PARTY is `alice` or `bob`, and a NODE is one of those or `arbiter`. A link goes one way.

| Line | What it does |
|-|-|
| `contract "TEXT"` | Gives the contract, escaped as in JSON. This comes first. |
| `PARTY reads "TEXT"` | Gives that party a different copy. This comes next, if at all. |
| `resends N` | N is from 0, the default, to 100. This comes once, after any `reads` and before the lines below. |
| `attempts N` | N is from 1, the default, to 100. This comes once too, just before or after any `resends`. |
| `wait 5s` | Runs the clock, up to and including that moment. |
| `link NODE to NODE takes 5s` | Delays later messages. |
| `link NODE to NODE fails` | Loses later messages. |
| `link NODE to NODE works` | Stops losing them. |
| `link NODE to NODE repeats` | Sends the link's latest message again. |
| `NODE crashes` | It misses all that arrives until it restarts. |
| `NODE crashes before sending` | When it next has a message to send, it saves its step and crashes. |
| `NODE restarts` | It carries on from what it had saved. |
| `PARTY withdraws` | It makes no new promise. It has to be up and honest, and can only do this once. |
| `PARTY cheats` | From now on it keeps all that it receives, and sends only what the script says. |
| `PARTY sends TOKEN to NODE` | A cheater sends a token of its own, or one that it has received. |
| `PARTY sends TOKEN and TOKEN to NODE` | A cheater sends two at once. That can make a request to complete, or an offer. |

A TOKEN is `PARTY's promise`, `PARTY's signature`, `PARTY's cancel-request`, `arbiter's completion` or
`arbiter's cancellation`. Add `on "TEXT"` to a promise, a signature or a completion to lie about the
text. End a token with `from exchange 7` if it isn't from exchange 1. The script's own exchanges are 1
to `attempts`, and a cheater is assumed to hold every token of all the others.

## Reports
A report has the trace, each side's evidence, the arbiter's rulings, any notes and then the outcome.

Each `crashes before sending` that made no crash gets a note, in the order of their lines. A plain crash
may have replaced it, or its node may have sent nothing more, or already had one waiting.

    Note: the crash on line 2 never happened.

After those, so does each exchange that a token in the trace is from and that isn't the script's, lowest
first. If it was meant to count, raise `attempts`.

    Note: exchange 2 isn't one of this script's, so its tokens make no contract.

A text is quoted as a script would give it. Control characters and direction marks are escaped, as in
`"c\u200f"`, and so are these invisible characters and odd spaces: U+00A0, 00AD, 034F, 1680, 180E,
2000–200D, 202F, 205F–206F, 3000, 3164, FE00–FE0F, FEFF and E0000–E01EF. Others print as they are,
**including look-alikes** and a few rarer invisible ones. So a text with a Cyrillic "с" still looks like
one with a Latin "c".

## What's proved
The compiler proves everything in this section, for every case and not just for samples. The numbers in
brackets are those of the rules in NOTES.md.

### About the protocol
These hold for any texts and settings, whatever a cheater sends, whenever parties time out or withdraw,
and however messages are delayed, lost or repeated.

- **A ruling is final.** The arbiter never changes one. A cancellation and a completion of one exchange
  are never both held, or both sent. (1)
- **Signing is fair.** If either side holds a binding contract, an honest side gets it too by asking the
  arbiter about that exchange. The request has to arrive and the answer has to come back, but anything
  may happen while they're on their way. (2)
- **Texts never mix.** The arbiter refuses promises over different texts. If a side is honest, nobody
  holds a contract on any text but the one that it promised. (3)
- **The arbiter ends a wait.** When a waiting party times out, it spends a resend, or asks the arbiter if
  it has none left. The answer ends its wait in that exchange, with a contract or a cancellation. Once an
  honest side holds a cancellation, nobody holds or gets a contract in that exchange. (4)
- **A token has to be given.** Nobody holds or sends another's token unless it has been delivered to
  them, and the arbiter only rules on tokens that have been delivered to it. A cheater can send anything
  that it holds. (5)
- **Willing parties need no arbiter.** It takes a timeout or a cheater to send it anything. Two honest
  parties who have the same text and haven't withdrawn are both bound by the four messages, if those
  arrive with nothing else happening in between. That goes for a later attempt too, unless Bob is still
  waiting in an exchange before the one that was just canceled. (6)
- **Nobody honest is bound twice.** If a side is honest, there's at most one contract in all the
  exchanges together, counting any that the arbiter has completed without anyone hearing of it. (7)
- **A withdrawal is for good.** An honest party that has withdrawn stays withdrawn and makes no new
  promise, and nobody holds or sends a new one in its name. Once it has stopped waiting, or if it never
  promised, no contract can appear that it doesn't already hold. (8)
- **A withdrawn Alice goes straight to the arbiter** when she times out. She asks it to complete if she
  has signed, and to cancel if she hasn't. Her own rules never have her start or answer a message.

### About the run that the program reports
These hold for any script that can be played.

- **Faults lose nothing that's saved.** No step loses a ruling or a token. A crash, a restart or a change
  to a link leaves what every node has saved exactly as it was, including its count of resends and its
  withdrawal. (1, 8)
- **The network never invents or alters a message.** (5)
- **The parties are as the script says.** They have its settings. A side is honest unless a line makes it
  cheat. An honest side has withdrawn once its `withdraws` line has been played, and not before. (8)
- **The script's text is the one that counts.** If a side is honest, nobody holds a contract on any text
  but the one that the script gave that side. (3)
- **A waiting party has a timer.** Until the script ends, one is always running for an honest party
  that's up and waiting. (4)
- **A withdrawn Alice is due to ask at once.** If she's up and waiting and hasn't signed, she's due to
  time out at once after her withdrawal and after each restart. If she has yet to ask to cancel, she's
  due at once after every line, and no `wait`, even of 0s, ends with her still in that state. (9)
- **The run ends fairly.** If it ends with an honest party and the arbiter up, and both links between
  them working, then that party isn't waiting, and it holds any contract that the other side holds. (2, 4)

### Where the proofs stop
- Honest means honest to the end. A side that cheats later gives up what's promised to it here. An Alice
  who takes a cancellation and then cheats can still swap signatures with Bob, and that contract binds.
  So a cancellation alone doesn't show that there's no contract.
- Only the script's own exchanges count, which are 1 to `attempts`. A cheater is handed every token of
  the others, and none of those makes a contract.
- The proofs assume that tokens can't be forged, and that a node saves each step whole before it sends
  and never loses what it saved. There's no real disk or cryptography.
- Two things are checked on every call instead. A cheater only sends tokens that it holds, which the
  proof of rule 5 relies on, and only a cheater sends by hand.
- The proofs begin after the script and its texts have been read, and end before the report is put into
  words.
- They say nothing about timing but what's above. Nor do they say which nodes are down, which messages
  are lost, that the run ever starts the exchange or comes to an end, or that the program never panics.

## What's only tested
Nothing in this section is proved.

### The run
The tests play thousands of random stories of faults, cheating and withdrawals, and judge each from its
printed report.

- An honest party times out, resends, answers and ignores exactly when it should. That includes how often
  it resends, exactly which offers Bob ignores, and the reason that's given for ignoring a message.
- A `withdraws` line itself promises and sends nothing, and it leaves Bob's timer, or that of an Alice
  who has signed, as it was. (8)
- The program sends Bob nothing more for a withdrawn Alice. If she hasn't signed, the trace shows her
  request to cancel at the very moment that it's due, and she asks again when she should. (9)
- Links delay, lose and repeat messages as the trace says, a node that's down neither receives nor sends,
  and every run ends.
- The arbiter hears nothing, and both are bound, if both are honest, have the same text, don't withdraw
  and get every answer within 10s. (6)
- The evidence, the rulings, the notes on exchanges and the outcome in the report match its trace.

Another test tries every pattern of losses among the first eight messages. In each, the arbiter hears
nothing if no more are lost than there are resends.

### Scripts and reports
- Generated texts are read exactly as they're spelled or else refused, so different texts stay different.
  Every text in their reports can be read back exactly. (3, 11)
- Every character is tried, to see which ones a report escapes.
- In mixes of comments and line ends, every statement is read, or else the script is refused at its first
  lone carriage return. (10)
- In generated scripts, each `crashes before sending` makes a crash or gets a note, and without the noted
  lines the rest of the report is the same. (10)
- Examples test the rest: how scripts are read, that each line has the effect in the table above, which
  lines are refused, the report's wording, the memory that a long report takes and the exit codes.

## The code
To check a change, run `stet prove --thorough` and then `stet test --thorough --scripts`.

**The program.** src/party.stet and src/arbiter.stet have the nodes' rules, over the tokens in
src/tokens.stet. src/world.stet joins them and adds cheaters, and src/simulation.stet adds time and
faults. src/script.stet reads a script, src/report.stet writes a report, and src/main.stet is the command.

**The proofs.** src/guarantees.stet, src/progress.stet and the claims in src/world.stet state what's proved
about the protocol, with steps in src/lemmas.stet and src/replies.stet. What's proved about a run is in
src/simulation.stet and src/main.stet. src/terms.stet says what it is to hold a token, to hold a contract
and to be waiting. Those definitions call none of the program's code, which is proved to agree with them.

**The tests.** A module's own tests are beside it, and those that play whole scripts are in src/command/,
with a file for each subject. The whole reports that they expect are in cases/, and cases/refresh.sh
rewrites those after a change of wording. src/stories.tests has the random stories.
src/storyteller.tests draws them, src/reader.tests reads their reports, and src/audit.tests judges those,
with the plain model of a party in src/conduct.tests. The scripts in test/ run the built program.
