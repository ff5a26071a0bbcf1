// A long text isn't kept once for each line that uses it.
import json
import tasks
import /src/main { play }

// Plays a script with too little memory to keep its long text once for each line.
fn report_size(source: Str) -> Int {
  tasks.isolated(limits: tasks.Limits { memory: 8 << 20 }, () => {
    var size = 0
    play(source, line => { size += line.size })
    size
  })
}

test "a report that quotes a long text many times doesn't have to fit in memory" {
  source = "contract \"a\"\nalice reads \"{"x".repeat(20_000)}\"\nwait 1s\n"
    + "link alice to bob repeats\n".repeat(1000)
  expect report_size(source) > 20_000_000
}

test "memory doesn't multiply a text's size by the number of lines, wherever it's given" {
  long = json.quote("x".repeat(20_000))
  opening = each(
    "contract {long}",
    "contract \"a\"\nalice reads {long}\nbob reads {long}",
    "contract \"a\"\nbob cheats\nbob sends bob's promise on {long} to alice",
  )
  (setup, repeated) = each(
    ("", "link bob to alice repeats"),
    ("link bob to alice fails", "link bob to alice repeats"),
    ("alice crashes\nwait 5s\narbiter crashes", "alice restarts\nwait 10s\nalice crashes"),
    ("alice cheats", "alice sends bob's promise from exchange N to bob"),
    (
      "alice cheats",
      "alice sends alice's promise from exchange N and bob's promise from exchange N to arbiter",
    ),
  )
  var source = "{opening}\nwait 2s\n{setup}\n"
  for number in 0..1000 { source += repeated.replace("N", "{number}") + "\n" }
  expect report_size(source) > 0
}
