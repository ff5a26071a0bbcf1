// These tests run the real main on a simulated machine.
import json
import random
import tasks
import server/scenarios { CommandResult, run_command, start_command }

const slow_promise: [u8] = embed "../examples/slow-promise.txt"
const arbiter_crash: [u8] = embed "../examples/arbiter-crash.txt"
const late_restart: [u8] = embed "../examples/late-restart.txt"
const bob_vanishes: [u8] = embed "../examples/bob-vanishes.txt"
const swapped_text: [u8] = embed "../examples/swapped-text.txt"
const bad_network: [u8] = embed "../examples/bad-network.txt"
const cancel_then_sign: [u8] = embed "../examples/cancel-then-sign.txt"

fn with_tool(scene: fn()) {
  scenarios.run(main, autostart: false, files: [("deal", "contract \"a deal\"\n")], scene)
}

fn failure(exit_code: u8, message: Str) -> CommandResult {
  CommandResult { exit_code, stderr: "both-sign: {message}\n" }
}

test "a script comes from a file or from standard input" with scenarios {
  with_tool(() => {
    played = run_command("deal")
    expect played.exit_code == 0 and played.stderr == ""
    expect played.stdout.ends_with("\nBoth hold a binding contract on \"a deal\".\n")
    expect run_command("", input: "contract \"a deal\"") == played
  })
}

test "a mistake has its exit code, and prints no report" with scenarios {
  with_tool(() => {
    expect run_command("x") == failure(2, "\"x\": no such file or folder")
    expect run_command("") == failure(1, `line 1: a script has to begin with: contract "TEXT"`)
    expect run_command("", input: "contract \"a\"\nlink bob to alice repeats")
      == failure(1, "line 2: bob has sent alice nothing to repeat")
    expect run_command("", input: "contract \"a\"\nbob restarts")
      == failure(1, "line 2: bob hasn't crashed")
    expect run_command("", input: "contract \"a\"\nbob crashes\nbob crashes")
      == failure(1, "line 3: bob is down")
    expect run_command("", input: "contract \"a\"\nbob cheats\nbob cheats")
      == failure(1, "line 3: bob is already cheating")
    expect run_command("", input: "contract \"a\"\nbob sends bob's promise to alice")
      == failure(1, "line 2: bob follows the rules until: bob cheats")
    expect run_command("", input: "contract \"A bicycle for $80\"\nresends 100\nattempts 0\n")
      == failure(1, "line 3: expected a number from 1 to 100, but found 0")
    expect run_command("--dance").exit_code == 2
    scenarios.write_file("binary", [u8(0xff)])
    expect run_command("binary") == failure(1, "the script isn't UTF-8")
    expect run_command("--help").stdout.contains("usage")
  })
}

test "a reader that goes away ends the tool with 141" with scenarios {
  with_tool(() => {
    process = start_command("deal")
    process.close_output()
    expect process.wait_for_exit(1m) == 141
  })
}

fn report_of(source: Str) -> Text {
  var printed = ""
  play(source, line => printed.add(line))
  printed
}

const cases = embed "../cases/"

fn case_file(path: Str) -> Text {
  (_, contents) = cases.first_where(file => file.0 == path) else panic("cases/ has no such file")
  contents.utf8() else panic("a case is UTF-8")
}

// Plays cases/NAME.txt, and expects the whole of cases/NAME.report. After a change of wording,
// cases/refresh.sh rewrites the reports.
fn expect_case(name: Str) {
  expect report_of(case_file("{name}.txt")) == case_file("{name}.report")
}

fn play_example(example: [u8]) -> Text { report_of(example.utf8_lossy()) }

test "a slow promise releases both" {
  played = play_example(slow_promise)
  expect played.contains(
    "11s  alice receives bob's promise, and ignores it: it isn't expected now\n"
  )
  expect played.ends_with("\nNeither holds a binding contract.\n")
}

test "an arbiter that crashed stands by its ruling" {
  played = play_example(arbiter_crash)
  expect played.contains("11s  arbiter crashes before sending arbiter's cancellation\n")
  expect played.contains("32s  arbiter sends arbiter's cancellation to bob\n")
  expect played.ends_with("\nNeither holds a binding contract.\n")
}

test "a party that restarts late still gets the contract" {
  played = play_example(late_restart)
  expect played.contains("4s  alice is down, and misses bob's signature\n")
  expect played.contains("3614s  alice receives arbiter's completion\n")
  expect played.contains("\nBoth hold a binding contract")
}

test "vanishing with a signature gains nothing" {
  played = play_example(bob_vanishes)
  expect played.contains("14s  alice receives arbiter's completion\n")
  expect played.contains("\nBoth hold a binding contract")
}

test "swapping the text gains nothing" {
  played = play_example(swapped_text)
  expect played.contains("and ignores it: it's on a different text\n")
  expect played.contains("and refuses: the promises don't match\n")
  expect played.contains(
    "bob can't forge alice's promise on \"Alice sells Bob her bicycle for $8\""
  )
  expect played.ends_with("\nNeither holds a binding contract.\n")
}

test "canceling and then signing gains nothing" {
  played = play_example(cancel_then_sign)
  expect played.contains("\narbiter has issued:\n  arbiter's cancellation\n")
  expect played.contains("\nBoth hold a binding contract")
}

test "trying again outlasts a broken link" {
  played = play_example(bad_network)
  expect played.contains(
    "33s  bob receives alice's promise from exchange 2 and arbiter's cancellation\n"
  )
  expect played.ends_with(
    "\nBoth hold a binding contract on \"Alice sells Bob her bicycle for $80\" from exchange 2.\n"
  )
}

test "a cheater that signs and stops listening may be left with nothing" {
  played = report_of("""
    contract "a deal"
    wait 1s
    alice cheats
    alice sends alice's signature to bob
    alice crashes
    """)
  expect played.ends_with(
    "\nOnly bob holds a binding contract on \"a deal\". alice cheated, and isn't owed a copy.\n"
  )
}

test "texts that differ in half of a character don't make a contract" {
  source = """
    contract "pay \\ud83d"
    bob reads "pay \\ud83e"
    """
  expect report_of(source) fails ScriptError { line: 1, .. }
}

test "the report names the very text that was signed, even if that has direction marks" {
  expect report_of(`contract "pay \u200f80\u200e"`)
    .ends_with("\nBoth hold a binding contract on \"pay \\u200f80\\u200e\".\n")
}

// Plays a script with too little memory to keep its long text once for each line.
fn report_size(source: Str) -> Int {
  tasks.isolated(limits: tasks.Limits { memory: 8 << 20 }, () => {
    var size = 0
    play(source, line => { size += line.size })
    size
  })
}

test "a report that quotes a long text many times doesn't have to fit in memory" {
  source = "contract \"a\"\nalice reads \"{"x".repeat(20_000)}\"\nwait 1s\n"
    + "link alice to bob repeats\n".repeat(1000)
  expect report_size(source) > 20_000_000
}

test "memory doesn't multiply a text's size by the number of lines, wherever it's given" {
  long = json.quote("x".repeat(20_000))
  opening = each(
    "contract {long}",
    "contract \"a\"\nalice reads {long}\nbob reads {long}",
    "contract \"a\"\nbob cheats\nbob sends bob's promise on {long} to alice",
  )
  (setup, repeated) = each(
    ("", "link bob to alice repeats"),
    ("link bob to alice fails", "link bob to alice repeats"),
    ("alice crashes\nwait 5s\narbiter crashes", "alice restarts\nwait 10s\nalice crashes"),
    ("alice cheats", "alice sends bob's promise from exchange N to bob"),
    (
      "alice cheats",
      "alice sends alice's promise from exchange N and bob's promise from exchange N to arbiter",
    ),
  )
  var source = "{opening}\nwait 2s\n{setup}\n"
  for number in 0..1000 { source += repeated.replace("N", "{number}") + "\n" }
  expect report_size(source) > 0
}

// Changes one byte of a valid script, or cuts it off there.
test "a damaged script doesn't hang the program, or make it panic" (position: u16, new_byte: u8?) {
  var input = copy each(slow_promise, arbiter_crash, swapped_text, bad_network)
  index = Int(position) % input.size
  if new_byte is some(byte) { input[index] = byte } else { input.truncate(index) }
  _ = tasks.isolated(
    limits: tasks.Limits { cpu: :total(1s), memory: 1 << 28 },
    () => (play_example(input) catch e { e.message }).size,
  )
}

test "a restart doesn't refill the resends, and one that a crash stopped is spent" {
  expect_case("resends/restart")
}

test "bob answers a repeat of alice's signature while he has resends left" {
  expect_case("resends/repeated-signature")
}

test "two cheaters' contracts get a line each, lowest exchange first" {
  played = report_of("""
    contract "a"
    attempts 3
    alice cheats
    bob cheats
    bob sends bob's promise on "c" from exchange 4 to alice
    bob sends bob's signature from exchange 4 to alice
    bob sends bob's signature from exchange 3 to alice
    bob sends bob's signature on "b" to alice
    bob sends bob's signature on "c" to alice
    alice sends alice's signature from exchange 3 to bob
    alice sends alice's signature from exchange 2 to bob
    """)
  expect played.ends_with("""
    arbiter has issued nothing.

    Note: exchange 4 isn't one of this script's, so its tokens make no contract.

    Only alice holds a binding contract on "c". bob cheated, and isn't owed a copy.
    Only alice holds a binding contract on "b". bob cheated, and isn't owed a copy.
    Only bob holds a binding contract on "a" from exchange 2. alice cheated, and isn't owed a copy.
    Both hold a binding contract on "a" from exchange 3.

    """)
}

test "an offer releases a waiting bob before the arbiter does" {
  expect_case("attempts/waiting-bob")
}

test "a bob that was down joins a later exchange" { expect_case("attempts/bob-was-down") }

test "a bob that's bound can't be bound again by an offer" { expect_case("attempts/bound-bob") }

test "another exchange's cancellation doesn't make a waiting bob leave his own" {
  expect_case("attempts/wrong-cancellation")
}

test "a cheating bob can't revive the exchange that alice has left" {
  expect_case("attempts/no-revival")
}

test "an alice who withdraws first never starts, even after a restart" {
  expect_case("withdrawals/alice-first")
}

test "a bob who withdraws first never promises, even after a restart" {
  expect_case("withdrawals/bob-first")
}

test "a withdrawn alice cancels, whatever resends and attempts she has left" {
  expect_case("withdrawals/alice-cancels")
}

test "a released bob who withdraws takes no offer" { expect_case("withdrawals/released-bob") }

test "a waiting bob who withdraws takes no offer, and is released by the arbiter" {
  expect_case("withdrawals/waiting-bob")
}

test "a withdrawn alice calls off a later exchange, and asks again if no answer comes" {
  expect_case("withdrawals/later-exchange")
}

test "a withdrawn bob still signs in the exchange that he's waiting in" {
  expect_case("withdrawals/bob-still-signs")
}

test "a party can only withdraw once, and while it's up and honest" with scenarios {
  with_tool(() => {
    expect run_command(
      "",
      input: "contract \"A bicycle for $80\"\nbob withdraws\nwait 5s\nbob withdraws\n",
    ) == failure(1, "line 4: bob has already withdrawn")
    for (lines, message) in [
      ("alice crashes\nalice withdraws", "line 3: alice is down"),
      ("alice cheats\nalice withdraws", "line 3: alice is already cheating"),
      ("bob withdraws\nbob crashes\nbob withdraws", "line 4: bob is down"),
      ("bob cheats\nbob crashes\nbob withdraws", "line 4: bob is already cheating"),
      ("arbiter withdraws", "line 2: expected alice or bob, but found arbiter"),
    ] {
      expect run_command("", input: "contract \"a\"\n{lines}") == failure(1, message)
    }
  })
}

// If she asked to cancel here, Bob would hold a contract that she could never get.
test "an alice who withdraws after signing still gets the contract that bob holds" {
  played = report_of("""
    contract "a deal"
    resends 2
    wait 2s
    alice withdraws
    link bob to alice fails
    """)
  expect played.contains("""
       3s  the link loses bob's signature
      12s  alice times out
      12s  alice sends alice's promise and bob's promise to arbiter
      13s  arbiter receives alice's promise and bob's promise
      13s  arbiter sends arbiter's completion to alice
      14s  alice receives arbiter's completion

    alice is honest, has withdrawn, is bound, and holds:
    """)
  expect played.ends_with("\nBoth hold a binding contract on \"a deal\".\n")
}

test "a withdrawn party that cheats is a cheater like any other" {
  opening = "contract \"a deal\"\nwait 1s\n"
  cheating = "alice cheats\nalice sends alice's signature to bob"
  expect report_of("{opening}alice withdraws\n{cheating}").replace("   1s  alice withdraws\n", "")
    == report_of(opening + cheating)
}

test "a restart doesn't let bob bind an alice who withdrew in time" {
  expect_case("withdrawals/then-restart")
}

test "an alice who withdraws just after a restart asks to cancel at once" {
  expect_case("withdrawals/after-restart")
}

test "a withdrawn alice asks to cancel after each restart, even if she has asked before" {
  expect_case("withdrawals/each-restart")
}

test "a message that's due when alice withdraws arrives before she times out" {
  played = report_of("""
    contract "a deal"
    link bob to alice fails
    wait 1s
    link bob to alice works
    link bob to alice takes 0s
    link bob to alice repeats
    alice withdraws
    """)
  expect played.contains("""
       1s  alice withdraws
       1s  alice receives bob's promise, and ignores it: it's no longer wanted
       1s  alice times out
    """)
}

test "a lone carriage return can't hide a statement in a comment" with scenarios {
  with_tool(() => {
    input = "contract \"A bicycle for $80\"\nwait 2s # Bob has promised\rbob cheats\n"
    expect run_command("", input)
      == failure(1, "line 2: a carriage return has to be followed by a line feed")
  })
}

test "each crash before sending that never happened gets a note" {
  expect_case("notes/unmade-crashes")
}

const statements: List<Text> = [
  "NODE crashes before sending",
  "NODE crashes before sending",
  "NODE crashes",
  "NODE restarts",
  "NODE restarts",
  "NODE withdraws",
  "NODE cheats",
  "NODE sends NODE's promise to arbiter",
  "link alice to NODE repeats",
  "wait 1s",
  "wait 10s",
  "# A comment.",
]

// A line that would be a mistake just then is left out.
fn any_script(seed: u64) -> List<Text> {
  var rng = random.new(seed), lines: List<Text> = [`contract "a deal"`]
  for _ in 0..rng.below(30) {
    node = ["alice", "bob", "arbiter"][rng.below(3)]
    lines.push(statements[rng.below(statements.size)].replace("NODE", node))
    _ = report_of(lines.join("\n")) catch _ { lines.pop() }
  }

  lines
}

test "a crash before sending either happens, or is noted and makes no difference" (seed: u64) {
  var lines = any_script(seed), notes = ""
  played = report_of(lines.join("\n"))
  for index in 0..lines.size {
    note = "Note: the crash on line {index + 1} never happened.\n"
    if not played.contains(note) { continue }
    expect lines[index].ends_with("crashes before sending")
    lines[index] = ""
    notes += note
  }

  for node in ["alice", "bob", "arbiter"] {
    crash = "{node} crashes before sending"
    expect played.count(crash) == lines.count(line => line == crash)
  }

  expect report_of(lines.join("\n"))
    == if notes == "" { played } else { played.replace("\n{notes}\n", "\n") }
}

test "each exchange in the trace that isn't the script's gets a note" {
  expect_case("notes/other-exchanges")
}

test "an exchange is noted even if its token was never sent, unless attempts reach it" {
  played = report_of("""
    contract "a deal"
    attempts 2
    bob cheats
    bob sends bob's promise from exchange 2 to arbiter
    bob crashes before sending
    bob sends bob's promise from exchange 3 and bob's promise from exchange -1 to arbiter
    """)
  expect played.ends_with("""
      arbiter's cancellation from exchange 2

    Note: exchange -1 isn't one of this script's, so its tokens make no contract.
    Note: exchange 3 isn't one of this script's, so its tokens make no contract.

    Neither holds a binding contract.

    """)
}

test "texts that differ in invisible characters don't look the same" {
  expect_case("texts/invisible")
}
