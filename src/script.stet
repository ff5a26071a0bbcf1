// Reads a script, which has one statement on each line. README.md lists them.
import json
import scan
import ./names
import ./party { Settings, max_attempts, max_resends }
import ./simulation { Action, Fault, Link }
import ./tokens { Deal, Message, Node, Side, Token, first_exchange }

pub data Script {
  contract: Deal,
  own_copies: Map<Side, Text> = Map(),
  settings: Settings = Settings {},
  steps: List<Step> = [],
}

pub data Step { line: Int, action: Action }
pub data ScriptError { line: Int, message: Text }

// The script so far, and the names of the settings that it has given, since each may come only
// once.
type Parser { script: Script, settings_given: Set<Text> = Set() }

type BadLine { message: Text }

const needs_contract = `a script has to begin with: contract "TEXT"`

pub fn Script.text_for(self, side: Side) -> Str { @own_copies.get(side) else @contract.text.value }

pub fn parse(source: Str) -> Script {
  var parser: Parser? = none
  for index, text in source.lines() {
    line = index + 1

    // An editor may show what follows as a new line, though here it could be part of a comment.
    if text.has('\r') {
      fail ScriptError { line, message: "a carriage return has to be followed by a line feed" }
    }

    {
      words = split_words(text)
      if words.is_empty() { continue }
      if edit parser is some(begun) { begun.add(line, words) } else { parser = begin(words) }
    } catch e {
      fail ScriptError { line, message: e.message }
    }
  }

  finished = take parser else fail ScriptError { line: 1, message: needs_contract }
  finished.script
}

fn begin(words: [Str]) -> Parser {
  ["contract", text] = words else fail BadLine { message: needs_contract }
  Parser { script: Script { contract: Deal.new(first_exchange, parse_text(text)) } }
}

fn Parser.add(edit self, line: Int, words: [Str]) {
  match words {
    ["contract", ..] => fail BadLine { message: "a script has only one contract" }
    [name, "reads", text] => {
      side = parse_side(name)
      if @script.own_copies.has(side)
          or not @settings_given.is_empty()
          or not @script.steps.is_empty() {
        fail BadLine { message: "a party reads its text once, just after the contract's line" }
      }

      @script.own_copies[side] = parse_text(text)
    }
    ["resends", count] => {
      @note_setting("resends")
      @script.settings.resends = parse_count(count, 0, max_resends)
    }
    ["attempts", count] => {
      @note_setting("attempts")
      @script.settings.attempts = parse_count(count, 1, max_attempts)
    }
    else => @script.steps.push(Step { line, action: parse_action(words, @script.contract) })
  }
}

fn Parser.note_setting(edit self, name: Str) {
  if @settings_given.has(name) or not @script.steps.is_empty() {
    fail BadLine { message: "{name} is set once, after any reads and before the other statements" }
  }

  @settings_given.add(name)
}

fn parse_action(words: [Str], contract: Deal) -> Action {
  match words {
    ["wait", time] => :wait(parse_seconds(time))
    ["link", from, "to", to, ..] => :link(parse_link(from, to), parse_fault(words[4..]))
    [node, "crashes"] => :crash(parse_node(node))
    [node, "crashes", "before", "sending"] => :crash_before_sending(parse_node(node))
    [node, "restarts"] => :restart(parse_node(node))
    [name, "withdraws"] => :withdraw(parse_side(name))
    [name, "cheats"] => :cheat(parse_side(name))
    [name, "sends", .., "to", to] => :send_by_hand(
      parse_side(name),
      parse_link(name, to).to,
      parse_message(words[2..words.size - 2], contract),
    )
    else => fail unexpected("a statement, such as: wait 5s", words.join(" "))
  }
}

fn parse_link(from: Str, to: Str) -> Link {
  link = Link { from: parse_node(from), to: parse_node(to) }
  if link.from == link.to { fail BadLine { message: "{from} has no link to itself" } }
  link
}

fn parse_fault(words: [Str]) -> Fault {
  match words {
    ["takes", time] => :delay(parse_seconds(time))
    ["fails"] => :cut
    ["works"] => :mend
    ["repeats"] => :repeat
    else => fail unexpected("takes TIME, fails, works or repeats", words.join(" "))
  }
}

fn parse_message(words: [Str], contract: Deal) -> Message {
  at = words.find_where(word => word == "and") else return :single(parse_token(words, contract))
  :pair(parse_token(words[..at], contract), parse_token(words[at + 1..], contract))
}

// Reads: AUTHOR's KIND [on "TEXT"] [from exchange NUMBER]
fn parse_token(words: [Str], contract: Deal) -> Token {
  var rest = words, deal = contract
  if rest is [.., "from", "exchange", number] {
    deal.exchange = number.to_int() else fail unexpected("an exchange's number", number)
    rest = rest[..rest.size - 3]
  }

  if rest is [_, "promise" | "signature" | "completion", "on", text] {
    deal.text = Frozen.of(parse_text(text))
    rest = rest[..2]
  }

  if rest is [owner, kind] and owner.strip_suffix("'s") is some(author) {
    match (parse_node(author), kind) {
      (:party(side), "promise") => return :promise(side, deal)
      (:party(side), "signature") => return :signature(side, deal)
      (:party(side), "cancel-request") => return :cancel_request(side, deal.exchange)
      (:arbiter, "cancellation") => return :cancellation(deal.exchange)
      (:arbiter, "completion") => return :completion(deal)
      else => {}
    }
  }

  fail unexpected("a token, such as: bob's promise", words.join(" "))
}

fn find_side(word: Str) -> Side? { Side.all.first_where(side => names.of_side(side) == word) }

fn parse_side(word: Str) -> Side { find_side(word) else fail unexpected("alice or bob", word) }

fn parse_node(word: Str) -> Node {
  if word == names.of_node(:arbiter) { return :arbiter }
  :party(find_side(word) else fail unexpected("alice, bob or arbiter", word))
}

fn parse_seconds(word: Str) -> u32 {
  if word.strip_suffix("s")?.to_u64() is some(number) and u32.of(number) is some(seconds) {
    return seconds
  }

  fail unexpected("a time from 0s to {u32.max_value()}s", word)
}

fn parse_count(word: Str, low: Int, high: Int) -> Int {
  if word.to_u64() is some(number) and low <= number <= high { return Int(number) }
  fail unexpected("a number from {low} to {high}", word)
}

fn parse_text(word: Str) -> Text {
  // The decoder reads every such half as U+FFFD, which would make different texts equal.
  if json.has_lone_surrogate(word) {
    fail unexpected("a text without half of a surrogate pair", word)
  }

  json.try_decode<Text>(word)
    else fail unexpected("a text in double quotes, escaped as in JSON", word)
}

fn unexpected(wanted: Str, found: Str) -> BadLine {
  BadLine { message: "expected {wanted}, but found {if found == "" { "nothing" } else { found }}" }
}

const word_end = ascii_set(" \t#")
const quote_or_escape = ascii_set("\"\\")

// Splits a line at its spaces, and drops its comment. A text in quotes is one word, with its
// quotes.
fn split_words(line: Str) -> List<Str> {
  var scanner = scan.new(line, scan.Comments { line: "#" }), words = List<Str>()
  while scanner.skip_to_token() is not none {
    start = scanner.offset()
    if scanner.eat("\"") { skip_text(edit scanner) } else { _ = scanner.eat_until_one_of(word_end) }
    words.push(scanner.text_since(start))
  }

  words
}

fn skip_text(edit scanner: scan.Scanner) {
  loop {
    _ = scanner.eat_until_one_of(quote_or_escape)
    if scanner.eat("\"") { return }
    if not scanner.eat("\\") { fail BadLine { message: "the text has no closing quote" } }
    _ = scanner.next()
  }
}
