# Both Sign or Neither

Two parties sign a contract directly, and call an arbiter only when they're stuck. Neither gains by
vanishing or lying halfway through. This command plays out a script of delays, crashes and cheating,
and prints what happened and the evidence that each side ends up holding.

    stet build
    tmp/main examples/bob-vanishes.txt
    echo 'contract "A bicycle for $80"' | tmp/main

It exits with 0 after a report, whatever the outcome, with 1 for a mistake in the script, with 2 for
a wrong option or a file that can't be read, and with 3 if output was lost.

## The protocol
It follows Asokan, Shoup and Waidner's optimistic contract signing. Alice is the initiator.

1. Alice sends her promise.
2. Bob sends his promise.
3. Alice sends her signature.
4. Bob sends his signature.

If Alice times out before she has Bob's promise, she asks the arbiter to **cancel**, and never signs
after that. If either times out holding both promises, they ask it to **complete**. The first valid
request decides the exchange, and every later one gets the same ruling.

A **binding contract** is both signatures on one text, or the arbiter's completion. Promises alone
never bind. Tokens stand in for signed statements, so there's no cryptography.

## Scripts
```
# Bob takes Alice's signature, and never sends his own.
contract "Alice sells Bob her bicycle for $80"
wait 2s
bob cheats
```
Lines take effect in order, and only `wait` moves the clock. Alice starts at 0s, as soon as the clock
runs. A message takes 1s, and a party times out after 10s. After the last line, the run goes on until
nothing more can happen. There are more scripts in examples/.

A PARTY is `alice` or `bob`, and a NODE is one of those or `arbiter`. A link goes one way.

| Line | What it does |
|-|-|
| `contract "TEXT"` | Gives the contract, escaped as in JSON. This comes first. |
| `PARTY reads "TEXT"` | Gives that party a different copy. This comes next, if at all. |
| `wait 5s` | Runs the clock, up to and including that moment. |
| `link NODE to NODE takes 5s` | Delays later messages. |
| `link NODE to NODE fails` | Loses later messages. |
| `link NODE to NODE works` | Stops losing them. |
| `link NODE to NODE repeats` | Sends the link's latest message again. |
| `NODE crashes` | It misses all that arrives until it restarts. |
| `NODE crashes before sending` | When it next has a message to send, it saves its step and crashes. |
| `NODE restarts` | It carries on from what it had saved. |
| `PARTY cheats` | From now on it keeps all that it receives, and sends only what the script says. |
| `PARTY sends TOKEN to NODE` | A cheater sends a token of its own, or one that it has received. |
| `PARTY sends TOKEN and TOKEN to NODE` | The same for two. Both promises make a request to complete. |

A TOKEN is `PARTY's promise`, `PARTY's signature`, `PARTY's cancel-request`, `arbiter's completion` or
`arbiter's cancellation`. Add `on "TEXT"` to a promise, a signature or a completion to lie about the
text. End a token with `from exchange 7` to replay one from another exchange: the script's own is
number 1, and a cheater is assumed to hold every token of all the others.

## What's proved
These hold for any texts, whatever a cheater sends, whenever parties time out, and however messages
are delayed, lost or repeated. Most are stated in src/guarantees.stet.

- The arbiter never changes a ruling, so it never both cancels and completes one exchange.
- If either side holds a binding contract, an honest side holds it too once one of its requests has
  reached the arbiter and the answer has come back. Anything may happen while those are on their way.
- The same round trip ends any honest side's wait, with a contract or a cancellation.
- The arbiter refuses promises over different texts. If a side is honest, nobody holds a contract on
  any text but the one that it promised.
- Once an honest side holds a cancellation, nobody holds or gets a contract in that exchange.
- Every token of the exchange that's sent or held in the name of the arbiter or an honest side was
  issued by them.
- If both are honest and have the same text, four messages that arrive in time bind both. An honest
  side only calls the arbiter when it times out.

The proofs assume that tokens can't be forged, and that a node saves each step whole before it sends
and never loses what it saved. A crash is then just lost messages. No real disk is involved.

## What's only tested or checked
- Tested by examples: the definition of a binding contract, which the proofs share with the code, and
  reading scripts.
- Tested by examples, and by generated runs that are judged from their printed reports: the timers,
  links and crashes, that a waiting party does keep asking, and the report itself.
- Checked on every call: a cheater only sends tokens that it holds, and the network only delivers
  what was sent.

## The code
src/party.stet and src/arbiter.stet have the nodes' rules, over the tokens in src/tokens.stet.
src/world.stet joins them, and adds cheaters. src/simulation.stet adds time and faults.
src/script.stet and src/report.stet are the command's input and output.
