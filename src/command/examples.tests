// The scripts in examples/ do what their comments say.
import tasks
import ./helpers { report_of }

const readme: Str = embed "../../README.md"
const slow_promise: [u8] = embed "../../examples/slow-promise.txt"
const arbiter_crash: [u8] = embed "../../examples/arbiter-crash.txt"
const late_restart: [u8] = embed "../../examples/late-restart.txt"
const bob_vanishes: [u8] = embed "../../examples/bob-vanishes.txt"
const swapped_text: [u8] = embed "../../examples/swapped-text.txt"
const bad_network: [u8] = embed "../../examples/bad-network.txt"
const cancel_then_sign: [u8] = embed "../../examples/cancel-then-sign.txt"

fn play_example(example: [u8]) -> Text { report_of(example.utf8_lossy()) }

test "README.md shows a script and its whole report, just as they are" {
  expect readme.contains("\n```\n{bob_vanishes.utf8_lossy()}```\n")
  expect readme.contains("\n```\n{play_example(bob_vanishes)}```\n")
}

test "a slow promise releases both" {
  played = play_example(slow_promise)
  expect played.contains(
    "11s  alice receives bob's promise, and ignores it: it isn't expected now\n"
  )
  expect played.ends_with("\nNeither holds a binding contract.\n")
}

test "an arbiter that crashed stands by its ruling" {
  played = play_example(arbiter_crash)
  expect played.contains("11s  arbiter crashes before sending arbiter's cancellation\n")
  expect played.contains("32s  arbiter sends arbiter's cancellation to bob\n")
  expect played.ends_with("\nNeither holds a binding contract.\n")
}

test "a party that restarts late still gets the contract" {
  played = play_example(late_restart)
  expect played.contains("4s  alice is down, and misses bob's signature\n")
  expect played.contains("3614s  alice receives arbiter's completion\n")
  expect played.contains("\nBoth hold a binding contract")
}

test "vanishing with a signature gains nothing" {
  played = play_example(bob_vanishes)
  expect played.contains("14s  alice receives arbiter's completion\n")
  expect played.contains("\nBoth hold a binding contract")
}

test "swapping the text gains nothing" {
  played = play_example(swapped_text)
  expect played.contains("and ignores it: it's on a different text\n")
  expect played.contains("and refuses: the promises don't match\n")
  expect played.contains(
    "bob can't forge alice's promise on \"Alice sells Bob her bicycle for $8\""
  )
  expect played.ends_with("\nNeither holds a binding contract.\n")
}

test "canceling and then signing gains nothing" {
  played = play_example(cancel_then_sign)
  expect played.contains("\narbiter has issued:\n  arbiter's cancellation\n")
  expect played.contains("\nBoth hold a binding contract")
}

test "trying again outlasts a broken link" {
  played = play_example(bad_network)
  expect played.contains(
    "33s  bob receives alice's promise from exchange 2 and arbiter's cancellation\n"
  )
  expect played.ends_with(
    "\nBoth hold a binding contract on \"Alice sells Bob her bicycle for $80\" from exchange 2.\n"
  )
}

// Changes one byte of a valid script, or cuts it off there.
test "a damaged script doesn't hang the program, or make it panic" (position: u16, new_byte: u8?) {
  var input = copy each(slow_promise, arbiter_crash, swapped_text, bad_network)
  index = Int(position) % input.size
  if new_byte is some(byte) { input[index] = byte } else { input.truncate(index) }
  _ = tasks.isolated(
    limits: tasks.Limits { cpu: :total(1s), memory: 1 << 28 },
    () => (play_example(input) catch e { e.message }).size,
  )
}
