// The notes on crashes that never happened, and on exchanges that aren't the script's.
import random
import ./helpers { expect_case, report_of }

test "each crash before sending that never happened gets a note" {
  expect_case("notes/unmade-crashes")
}

const statements: List<Text> = [
  "NODE crashes before sending",
  "NODE crashes before sending",
  "NODE crashes",
  "NODE restarts",
  "NODE restarts",
  "NODE withdraws",
  "NODE cheats",
  "NODE sends NODE's promise to arbiter",
  "link alice to NODE repeats",
  "wait 1s",
  "wait 10s",
  "# A comment.",
]

// A line that would be a mistake just then is left out.
fn any_script(seed: u64) -> List<Text> {
  var rng = random.new(seed), lines: List<Text> = [`contract "a deal"`]
  for _ in 0..rng.below(30) {
    node = ["alice", "bob", "arbiter"][rng.below(3)]
    lines.push(statements[rng.below(statements.size)].replace("NODE", node))
    _ = report_of(lines.join("\n")) catch _ { lines.pop() }
  }

  lines
}

test "a crash before sending either happens, or is noted and makes no difference" (seed: u64) {
  var lines = any_script(seed), notes = ""
  played = report_of(lines.join("\n"))
  for index in 0..lines.size {
    note = "Note: the crash on line {index + 1} never happened.\n"
    if not played.contains(note) { continue }
    expect lines[index].ends_with("crashes before sending")
    lines[index] = ""
    notes += note
  }

  for node in ["alice", "bob", "arbiter"] {
    crash = "{node} crashes before sending"
    expect played.count(crash) == lines.count(line => line == crash)
  }

  expect report_of(lines.join("\n"))
    == if notes == "" { played } else { played.replace("\n{notes}\n", "\n") }
}

test "each exchange in the trace that isn't the script's gets a note" {
  expect_case("notes/other-exchanges")
}

test "an exchange is noted even if its token was never sent, unless attempts reach it" {
  played = report_of("""
    contract "a deal"
    attempts 2
    bob cheats
    bob sends bob's promise from exchange 2 to arbiter
    bob crashes before sending
    bob sends bob's promise from exchange 3 and bob's promise from exchange -1 to arbiter
    """)
  expect played.ends_with("""
      arbiter's cancellation from exchange 2

    Note: exchange -1 isn't one of this script's, so its tokens make no contract.
    Note: exchange 3 isn't one of this script's, so its tokens make no contract.

    Neither holds a binding contract.

    """)
}
