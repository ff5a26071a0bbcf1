import json
import ./samples { agreed, bicycle_text, disagreed, run, whole_report }
import ./simulation { Action, Link }

fn report(actions: [Action], world: World = agreed()) -> Text {
  whole_report(run(actions, world), bicycle_text)
}

test "a report has the trace, the evidence and the outcome" {
  expect report([]) == """
    Contract "A bicycle for $80"

       0s  alice sends alice's promise to bob
       1s  bob receives alice's promise
       1s  bob sends bob's promise to alice
       2s  alice receives bob's promise
       2s  alice sends alice's signature to bob
       3s  bob receives alice's signature
       3s  bob sends bob's signature to alice
       4s  alice receives bob's signature

    alice is honest, is bound, and holds:
      alice's promise
      bob's promise
      alice's signature
      bob's signature

    bob is honest, is bound, and holds:
      alice's promise
      bob's promise
      alice's signature
      bob's signature

    arbiter has issued nothing.

    Both hold a binding contract on "A bicycle for $80".

    """
}

test "a report says why a message was ignored" {
  expect report([], disagreed()) == """
    Contract "A bicycle for $80"

       0s  alice sends alice's promise to bob
       1s  bob receives alice's promise, and ignores it: it's on a different text
      10s  alice times out
      10s  alice sends alice's cancel-request to arbiter
      11s  arbiter receives alice's cancel-request
      11s  arbiter sends arbiter's cancellation to alice
      12s  alice receives arbiter's cancellation

    alice is honest, is released, and holds:
      alice's promise
      alice's cancel-request
      arbiter's cancellation

    bob is honest, hasn't promised, and holds nothing.

    arbiter has issued:
      arbiter's cancellation

    Neither holds a binding contract.

    """
}

test "an outcome that may still change says so" {
  no_arbiter = Action.link(Link { from: :party(:initiator), to: :arbiter }, :cut)
  no_reply = Action.link(Link { from: :party(:responder), to: :party(:initiator) }, :cut)
  expect report([no_arbiter], disagreed()).ends_with("\nNeither holds a binding contract so far.\n")
  expect report([no_arbiter, :wait(2), no_reply]).ends_with(
    "\nOnly bob holds a binding contract on \"{bicycle_text}\". alice will get it on reaching the arbiter.\n"
  )
}

test "a contract's text can't add a line or control the terminal" {
  expect quoted("a\n\"b\"\u{1b}[2J\u{202e}é") == `"a\n\"b\"\u001b[2J\u202eé"`
}

// What a reader would take a quoted text to be, if it's safe to show.
fn read_back(shown: Str) -> Text? {
  if shown.char_list().any(char => char.is_unsafe_to_print()) { return none }
  json.try_decode<Text>(shown)
}

test "every character is shown safely, and can be read back" {
  plane = u32(each(0..=16))
  var text = ""
  for code in plane << 16..(plane + 1) << 16 {
    if Char.of(code) is some(char) { text.push_char(char) }
  }

  is_exact = read_back(quoted(text)) == text
  expect is_exact
}

// As README.md lists them.
const unseen_ranges =
  "00A0 00AD 034F 1680 180E 2000-200D 202F 205F-206F 3000 3164 FE00-FE0F FEFF E0000-E01EF"

fn unseen_chars() -> Set<Char> {
  var chars = Set<Char>()
  for range in unseen_ranges.words() {
    ends = range.split('-').map(digits => u32(digits.parse_digits(16) else panic("not hex")))
    for code in ends[0]..=ends[ends.size - 1] {
      chars.add(Char.of(code) else panic("no character"))
    }
  }

  chars
}

test "a character is escaped just if it's unseen or unsafe, and only one kind of space isn't" {
  plane = u32(each(0..=16))
  unseen = unseen_chars()
  var plain = ""
  for code in plane << 16..(plane + 1) << 16 {
    char = Char.of(code) else continue
    if unseen.has(char) or char.is_unsafe_to_print() or char is '"' | '\\' {
      expect quoted("{char}").is_ascii() and quoted("{char}").starts_with("\"\\")
    } else {
      expect char == ' ' or not char.is_space()
      plain.push_char(char)
    }
  }

  is_unchanged = quoted(plain) == "\"{plain}\""
  expect is_unchanged
}

test "no part of a report prints an unseen character" {
  text = unseen_chars().map(char => "{char}").join("")
  simulation = run([], World.new(text, text))
  expect whole_report(simulation, "another {text}").is_ascii()
}

test "every text in a report can be read back" (middle: Text) {
  heading = "1{middle}"
  signed = "2{middle}"
  simulation = run([], World.new(signed, signed))
  texts = whole_report(simulation, heading).lines().filter_map(line => {
    read_back(line[try line.find('"')..=try line.find_last('"')])
  })

  // The trace and the evidence have 8 tokens each, and then there's the outcome.
  expect texts == [heading] + List.filled(17, signed)
}
