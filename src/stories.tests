// Plays generated stories, and judges each from its printed report, as a user would. This covers
// what the proofs leave out: the timers, the links, the crashes and the wording.
import random
import ./audit
import ./conduct
import ./samples { bargain, bicycle, other_bicycle, whole_report }
import ./simulation { Action, Fault, Link, Simulation }
import ./tokens { Deal, Message, Node, Side, Token }
import ./world { World }

const agreed_text: Text = bicycle().text.value
const nodes: List<Node> = [:party(:initiator), :party(:responder), :arbiter]

// Times cluster around a message's delay and a party's patience, where the races are.
fn any_time(edit rng: random.Rng) -> u32 { pick(edit rng, [u32(0), 1, 1, 1, 2, 8, 9, 10, 11, 30]) }

fn pick<T: Copy>(edit rng: random.Rng, choices: [T]) -> T { choices[rng.below(choices.size)] }

fn any_message(edit rng: random.Rng) -> Message {
  side = pick(edit rng, Side.all)
  deals: List<Deal> = [bicycle(), bicycle(), bicycle(), bicycle(), bargain(), other_bicycle()]
  deal = pick(edit rng, deals)
  other_deal = pick(edit rng, deals)
  messages: List<Message> = [
    :single(:promise(side, deal)),
    :single(:signature(side, deal)),
    :single(:cancel_request(side, deal.exchange)),
    :single(pick(edit rng, [Token.cancellation(deal.exchange), :completion(deal)])),
    :pair(:promise(side, deal), :promise(side.other(), other_deal)),
  ]
  pick(edit rng, messages)
}

fn any_action(edit rng: random.Rng, cheaters: [Side]) -> Action {
  from = pick(edit rng, nodes)
  to = pick(edit rng, nodes.filter(node => node != from))
  time = any_time(edit rng)
  match rng.below(10) {
    0 | 1 => :link(Link { from, to }, pick(edit rng, [Fault.delay(time), :cut, :mend, :repeat]))
    2 => pick(edit rng, [Action.crash(from), :crash_before_sending(from), :restart(from)])
    3..=7 if from is :party(side) and cheaters.has(side) => if rng.below(4) == 0 {
      :cheat(side)
    } else {
      :send_by_hand(side, to, any_message(edit rng))
    }
    else => :wait(time)
  }
}

// What's put right before a story finishes.
type Ending =
  | untouched
  | mended    // The arbiter's links work, and the nodes that were down restart.
  | rebooted  // The other nodes restart too. That forestalls any crash that's still to come.

fn repair(edit simulation: Simulation, ending: Ending) {
  if ending == :untouched { return }
  for side in Side.all {
    simulation.apply(:link(Link { from: :party(side), to: :arbiter }, :mend))
    simulation.apply(:link(Link { from: :arbiter, to: :party(side) }, :mend))
  }

  for node in nodes {
    if ending == :rebooted and not simulation.down.has(node) { simulation.apply(:crash(node)) }
    if simulation.down.has(node) { simulation.apply(:restart(node)) }
  }
}

// `scripted` is how many lines the trace had when the script ended.
type Story { printed: Text, scripted: Int, ending: Ending, responder_text: Text }

fn conclude(
  take simulation: Simulation,
  ending: Ending,
  responder_text: Str = agreed_text,
) -> Story {
  repair(edit simulation, ending)
  scripted = simulation.trace.size
  simulation.finish()

  // No deal has an empty text, so every token is printed with its own.
  Story { printed: whole_report(simulation, ""), scripted, ending, responder_text }
}

// Plays one story, and gives it each ending.
fn stories(seed: u64, cheaters: [Side]) -> List<Story> {
  var rng = random.new(seed)
  responder_text = if rng.below(8) == 0 { bargain().text.value } else { bicycle().text.value }
  var simulation = Simulation.new(World.new(bicycle().text.value, responder_text))

  // An action that makes no sense just then, such as restarting a running node, is left out.
  for _ in 0..rng.below(60) {
    simulation.apply(any_action(edit rng, cheaters)) catch _ {}
  }

  Ending.all.map(ending => conclude(simulation, ending, responder_text))
}

// One party's paragraph of the report.
type Holdings { name: Text, heading: Text, tokens: List<Text> }

fn holdings(printed: Str, name: Str) -> Holdings {
  lines = paragraph(printed, "{name} is ")
  Holdings { name, heading: lines[0], tokens: listed(lines) }
}

fn paragraph(printed: Str, opening: Str) -> List<Text> {
  found = printed.split_text("\n\n").first_where(part => part.starts_with(opening))
    else panic("each node has a paragraph")
  found.lines().map(line => "{line.trim()}")
}

fn listed(lines: [Text]) -> List<Text> { copy lines[1..] }

fn Holdings.is_honest(self) -> Bool { @heading.contains(" is honest,") }

fn Holdings.shows_contract(self, text: Str) -> Bool {
  @tokens.has("arbiter's completion on \"{text}\"") or ["alice", "bob"].all(name => {
    @tokens.has("{name}'s signature on \"{text}\"")
      or @tokens.has("anything that {name} cares to sign")
  })
}

fn judge(story: Story) {
  printed = story.printed
  trace = audit.read_trace(printed)
  lines = printed.lines()
  rulings =
    lines.filter(line => line.contains("arbiter sends") and not line.contains("from exchange"))
  expect not (rulings.any(line => line.contains("cancellation"))
    and rulings.any(line => line.contains("completion")))

  audit.check_links(trace)
  issued = audit.check_tokens(trace, "arbiter").filter(token => token.starts_with("arbiter's"))
  expect Set.of(listed(paragraph(printed, "arbiter has issued"))) == issued
  parties = [holdings(printed, "alice"), holdings(printed, "bob")]
  for party in parties {
    evidence = party.tokens.filter(token => not token.starts_with("anything"))
    expect Set.of(evidence) == audit.check_tokens(trace, party.name)
    expect party.heading.contains("is released")
      == (party.is_honest() and party.tokens.has("arbiter's cancellation"))
    text = if party.name == "bob" { story.responder_text } else { agreed_text }
    rules = conduct.Rules { name: party.name, text, resends: 0, attempts: 1 }
    state = conduct.check_party(trace, rules, story.scripted)
    expect party.heading.starts_with(
      if state is some(words) {
        "{party.name} is honest, {words},"
      } else {
        "{party.name} is cheating,"
      }
    )
    if story.ending == :rebooted { expect audit.can_reach_arbiter(trace, party.name) }
    if party.heading.contains("waiting") { expect not audit.can_reach_arbiter(trace, party.name) }
  }

  var contracts = 0
  for text in [bicycle().text.value, bargain().text.value] {
    holders = parties.count(party => party.shows_contract(text))
    expect printed.contains("Both hold a binding contract on \"{text}\"") == (holders == 2)
    expect printed.contains(" holds a binding contract on \"{text}\"") == (holders == 1)
    if holders == 0 { continue }
    contracts += 1
    for party in parties {
      if not party.is_honest() { continue }
      expect party.tokens.has("{party.name}'s promise on \"{text}\"")
      if party.heading.contains("waiting") { continue }
      expect party.shows_contract(text) and party.heading.contains("is bound")
    }
  }

  is_open = parties.any(party => party.heading.contains("waiting"))
  expect printed.ends_with(
    "Neither holds a binding contract{if is_open { " so far" } else { "" }}.\n"
  ) == (contracts == 0)
}

const casts: List<List<Side>> = [[], [:initiator], [:responder], [:initiator, :responder]]

test "every story ends fairly once the arbiter can be reached" (seed: u64) {
  for cheaters in casts {
    for story in stories(seed, cheaters) { judge(story) }
  }
}

test "the stories reach the cases that matter" {
  var all = ""
  for seed in 0..300 {
    for cheaters in casts {
      for story in stories(u64(seed), cheaters) {
        judge(story)
        all += story.printed
      }
    }
  }

  for phrase in [
    "Both hold",
    "Only alice holds",
    "Only bob holds",
    "Neither holds",
    "so far",
    "will get it on reaching the arbiter",
    "can't forge",
    "the promises don't match",
    "only the initiator may cancel",
    "it's from another exchange",
    "arbiter crashes before sending arbiter's completion",
    "bob sends arbiter's completion",
  ] {
    expect all.contains(phrase)
  }
}

const to_bob = Link { from: :party(:initiator), to: :party(:responder) }
const to_alice = Link { from: :party(:responder), to: :party(:initiator) }

// Anything goes that can't make an answer late. A round trip takes at most 10s, of which
// `to_bob_limit` is for the way to Bob, and a party that crashes is back before it misses anything.
fn any_harmless_actions(edit rng: random.Rng, to_bob_limit: u32) -> List<Action> {
  (link, limit) = pick(edit rng, [(to_bob, to_bob_limit), (to_alice, 10 - to_bob_limit)])
  party = link.from
  arbiter_link =
    pick(edit rng, [Link { from: party, to: :arbiter }, Link { from: :arbiter, to: party }])
  match rng.below(8) {
    0 | 1 => [:link(link, :delay(pick(edit rng, [limit, limit, limit / 2, 0])))]
    2 => [:link(link, :repeat)]
    3 => [:link(arbiter_link, pick(edit rng, [Fault.delay(30), :cut, :mend]))]
    4 => [pick(edit rng, [Action.crash(:arbiter), :restart(:arbiter)])]
    5 => [:crash(party), :restart(party)]
    else => [:wait(pick(edit rng, [u32(0), 1, 1, 2, 5, 30]))]
  }
}

fn expect_no_arbiter(story: Story) {
  trace = audit.read_trace(story.printed)
  expect not trace.any(line => line.deed == "times out" or line.deed.contains("arbiter's"))
  expect not trace.any(line => line.deed.starts_with("sends") and line.deed.ends_with("arbiter"))
  expect story.printed.ends_with(
    "\narbiter has issued nothing.\n\nBoth hold a binding contract on \"A bicycle for $80\".\n"
  )
}

fn agreed() -> Simulation {
  Simulation.new(World.new(bicycle().text.value, bicycle().text.value))
}

test "the arbiter hears nothing of a story in which every answer comes in time" (seed: u64) {
  var rng = random.new(seed)
  for to_bob_limit in u32(0)..=10 {
    var simulation = agreed()
    simulation.apply(:link(to_bob, :delay(to_bob_limit)))
    simulation.apply(:link(to_alice, :delay(10 - to_bob_limit)))
    for _ in 0..rng.below(40) {
      for action in any_harmless_actions(edit rng, to_bob_limit) {
        simulation.apply(action) catch :nothing_to_repeat(_) | :is_down(_) | :is_up(_) {}
      }
    }

    story = conclude(simulation, :untouched)
    judge(story)
    expect_no_arbiter(story)
  }
}

test "a party turns to the arbiter just if a round trip takes over 10s" {
  there = u32(each(0..=12))
  back = u32(each(0..=12))
  var simulation = agreed()
  simulation.apply(:link(to_bob, :delay(there)))
  simulation.apply(:link(to_alice, :delay(back)))
  story = conclude(simulation, :untouched)
  judge(story)
  if there + back <= 10 {
    expect_no_arbiter(story)
  } else {
    expect story.printed.contains("arbiter receives")
  }
}
