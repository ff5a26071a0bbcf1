fn actions(lines: Str) -> List<Action> {
  parse("contract \"a deal\"\n{lines}").steps.map(step => step.action)
}

// Returns the message for a mistake in the line after the contract's.
fn mistake(line: Str) -> Text {
  _ = actions(line) catch e {
    return if e.line == 2 { e.message } else { "at line {e.line}" }
  }

  "none"
}

test "comments and blank lines are skipped, but counted" {
  script = parse("# A sale.\r\n\r\n  contract \"#1\"  # The first.\r\n\twait 3s# Soon.")
  expect script
    == Script { contract: Deal.new(1, "#1"), steps: [Step { line: 4, action: :wait(3) }] }
}

test "any other line separator in a comment is part of that comment" {
  separator = each("\u{85}", "\u{2028}", "\u{2029}", "\u{c}", "\u{b}")
  script = parse("contract \"a deal\"\n# A note.{separator}bob cheats\nwait 3s")
  expect script.steps == [Step { line: 3, action: :wait(3) }]
}

const line_ends: List<Text> = ["\n", "\r\n", "\r", "\r\r\n", "\n\r"]

// An editor starts a new line at each of those, so a user sees every statement here.
test "every statement is read however lines end, or else the script is refused" {
  var source = `contract "a deal"`, lines = List<Int>()
  for _ in 0..2 {
    source += each("", " ", " # A note.") + each(line_ends)
    lines.push(1 + source.count("\n"))
    source += "bob cheats"
  }

  source += each([""] + line_ends)
  (before, after) = source.replace("\r\n", "\n").cut('\r')
  if after is none {
    expect parse(source).steps.map(step => step.line) == lines
  } else {
    expect_carriage_return(source, line: 1 + before.count("\n"))
  }
}

fn expect_carriage_return(source: Str, line: Int) {
  expect parse(source) fails ScriptError { .. }
  _ = parse(source) catch e {
    expect e.line == line and e.message.contains("carriage return")
  }
}

test "a lone carriage return is reported wherever it is, whatever else is wrong with its line" {
  line = each(`bob reads "x" # A note.`, `bob reads "x`, "dance", `contract "a"`, "")
  at = each(0..=line.size)
  opening = each("", "# A sale.\r\n", "contract \"a deal\"\n\n")
  expect_carriage_return("{opening}{line[..at]}\r{line[at..]}", line: 1 + opening.count("\n"))
}

test "any text can be a contract" (text: Text) {
  expect parse("contract {json.quote(text)}").contract.text.value == text
}

// The texts that each place in a script gives, if it's spelled this way. A mistake gives none.
fn texts_read(spelling: Str) -> List<Text> {
  var texts = List<Text>()
  texts.push(parse("contract {spelling}").contract.text.value) catch _ {}
  texts.push(parse("contract \"\"\nbob reads {spelling}").text_for(:responder)) catch _ {}
  sent = actions("bob sends bob's promise on {spelling} to alice") catch _ { [] }
  if sent is [:send_by_hand(_, _, :single(:promise(_, deal)))] { texts.push(deal.text.value) }
  texts
}

// If reading lost anything, two different texts could become one, and their promises would combine.
fn expect_exact_reading(units: [u16]) {
  texts = texts_read("\"{units.map(unit => "\\u{Int(unit).hex(4)}").join("")}\"")
  is_text = Text.from_utf16(units).to_utf16() == units
  expect texts.size == if is_text { 3 } else { 0 }
  expect texts.all(text => text.to_utf16() == units)
}

test "a text is read exactly as it's spelled, or else refused" (units: List<u16>) {
  expect_exact_reading(units)
}

const edge_units: [u16] = [0, 0x22, 0x5c, 0xd7ff, 0xd800, 0xdbff, 0xdc00, 0xdfff, 0xe000, 0xfffd]

test "so is any mix of the escapes that are read specially" {
  expect_exact_reading([each(edge_units), each(edge_units), each(edge_units)])
}

test "a party may read a different text" {
  script = parse("contract \"a deal\"\nbob reads \"a steal\"")
  expect script.text_for(:initiator) == "a deal" and script.text_for(:responder) == "a steal"
}

test "each fault of a link is read" {
  (words, fault) = each(
    ("takes 4294967295s", Fault.delay(u32.max_value())),
    ("fails", :cut),
    ("works", :mend),
    ("repeats", :repeat),
  )
  expect actions("link arbiter to bob {words}")
    == [Action.link(Link { from: :arbiter, to: :party(:responder) }, fault)]
}

test "a script begins with its contract" {
  expect parse(each("", "# Nothing.", "wait 1s", "contract")) fails ScriptError { line: 1, .. }
}

test "a mistake is explained" {
  expect mistake("dance") == "expected a statement, such as: wait 5s, but found dance"
  time = each("5", "-1s", "1.5s", "s", "4294967296s")
  expect mistake("wait {time}") == "expected a time from 0s to 4294967295s, but found {time}"
  expect mistake("link eve to bob fails") == "expected alice, bob or arbiter, but found eve"
  expect mistake("link bob to bob fails") == "bob has no link to itself"
  expect mistake("link alice to bob")
    == "expected takes TIME, fails, works or repeats, but found nothing"
  expect mistake(`contract "again"`) == "a script has only one contract"
  expect mistake(`arbiter reads "x"`) == "expected alice or bob, but found arbiter"
  expect mistake(`bob reads "x\"`) == "the text has no closing quote"
  expect mistake("bob reads x")
    == "expected a text in double quotes, escaped as in JSON, but found x"
  expect mistake(`bob reads "\ud83d"`)
    == `expected a text without half of a surrogate pair, but found "\ud83d"`
  expect mistake(`bob reads "\\ud83d"`) == "none"
  expect mistake("wait 1s\nbob reads \"x\"") == "at line 3"
  expect mistake("bob reads \"x\"\nbob reads \"y\"") == "at line 3"
}

test "a cheater can name any token" {
  deal = Deal.new(1, "a deal")
  (words, message) = each(
    ("alice's promise", Message.single(:promise(:initiator, deal))),
    ("bob's cancel-request", :single(:cancel_request(:responder, 1))),
    ("arbiter's cancellation from exchange 7", :single(:cancellation(7))),
    (`arbiter's completion on "to" from exchange 0`, :single(:completion(Deal.new(0, "to")))),
    (
      `bob's signature on "and" and alice's promise`,
      :pair(:signature(:responder, Deal.new(1, "and")), :promise(:initiator, deal)),
    ),
  )
  expect actions("bob sends {words} to arbiter")
    == [Action.send_by_hand(:responder, :arbiter, message)]
}

test "a token that can't exist is a mistake" {
  token = each("promise", "bob's completion", "arbiter's promise", `bob's cancel-request on "x"`)
  expect mistake("bob sends {token} to alice")
    == "expected a token, such as: bob's promise, but found {token}"
  expect mistake("bob sends to alice")
    == "expected a token, such as: bob's promise, but found nothing"
  expect mistake("bob sends bob's promise to bob") == "bob has no link to itself"
  expect mistake("arbiter cheats") == "expected alice or bob, but found arbiter"
}

test "resends are from 0 to 100, and there are none unless they're set" {
  expect parse(`contract "a deal"`).settings.resends == 0
  count = each(0, 1, 100)
  expect parse("contract \"a\"\nbob reads \"b\"\nresends {count}\nwait 1s").settings.resends
    == count
  bad = each("-1", "+1", "101", "1s", "18446744073709551615", "18446744073709551616")
  expect mistake("resends {bad}") == "expected a number from 0 to 100, but found {bad}"
}

test "attempts are from 1 to 100, and there's one unless they're set" {
  expect parse(`contract "a deal"`).settings.attempts == 1
  count = each(1, 2, 100)
  lines = each("attempts {count}\nresends 7", "resends 7\nattempts {count}")
  expect parse("contract \"a\"\n{lines}").settings == Settings { resends: 7, attempts: count }
  bad = each("0", "101")
  expect mistake("attempts {bad}") == "expected a number from 1 to 100, but found {bad}"
}

test "a setting comes once, after any reads and before the other statements" {
  setting = each("resends 0", "resends 2", "attempts 1", "attempts 2")
  expect mistake(setting) == "none"
  expect mistake("{setting}\n{setting}") == "at line 3"
  expect mistake("wait 0s\n{setting}") == "at line 3"
  expect mistake("{setting}\nbob reads \"x\"") == "at line 3"
  expect mistake("{setting} 1") == "expected a statement, such as: wait 5s, but found {setting} 1"
  expect parse("{setting}\ncontract \"a deal\"") fails ScriptError { line: 1, .. }
}
