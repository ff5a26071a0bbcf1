// Plays generated stories, and judges each from its printed report, as a user would. This covers
// what the proofs leave out: the timers, the links, the crashes and the wording.
import random
import ./audit { Story, judge }
import ./party { Settings }
import ./reader { read_trace }
import ./samples { agreed, bargain, bargain_text, bicycle, bicycle_text, whole_report }
import ./simulation { Action, Fault, Link, Simulation }
import ./tokens { Deal, Message, Node, Side, Token }
import ./world { World }

const nodes: List<Node> = [:party(:initiator), :party(:responder), :arbiter]
const to_bob = Link { from: :party(:initiator), to: :party(:responder) }
const to_alice = Link { from: :party(:responder), to: :party(:initiator) }

// Times cluster around a message's delay and a party's patience, where the races are.
fn any_time(edit rng: random.Rng) -> u32 { pick(edit rng, [u32(0), 1, 1, 1, 2, 8, 9, 10, 11, 30]) }

fn pick<T: Copy>(edit rng: random.Rng, choices: [T]) -> T { choices[rng.below(choices.size)] }

// Most are as agreed, but some have another text, or the next exchange's number.
fn any_deal(edit rng: random.Rng, exchange: Int) -> Deal {
  match rng.below(6) {
    0 => Deal { ..bargain(), exchange }
    1 => Deal { ..bicycle(), exchange: exchange + 1 }
    else => Deal { ..bicycle(), exchange }
  }
}

fn any_message(edit rng: random.Rng, attempts: Int) -> Message {
  side = pick(edit rng, Side.all)
  exchange = 1 + rng.below(attempts)
  deal = any_deal(edit rng, exchange)
  other_deal = any_deal(edit rng, exchange)
  messages: List<Message> = [
    :single(:promise(side, deal)),
    :single(:signature(side, deal)),
    :single(:cancel_request(side, deal.exchange)),
    :single(pick(edit rng, [Token.cancellation(deal.exchange), :completion(deal)])),
    :pair(:promise(side, deal), :promise(side.other(), other_deal)),
    :pair(:promise(:initiator, deal), :cancellation(other_deal.exchange - 1)),
  ]
  pick(edit rng, messages)
}

fn any_action(edit rng: random.Rng, cheaters: [Side], attempts: Int) -> Action {
  from = pick(edit rng, nodes)
  to = pick(edit rng, nodes.filter(node => node != from))
  time = any_time(edit rng)
  match rng.below(10) {
    0 | 1 => :link(Link { from, to }, pick(edit rng, [Fault.delay(time), :cut, :mend, :repeat]))
    2 => pick(edit rng, [Action.crash(from), :crash_before_sending(from), :restart(from)])
    3..=7 if from is :party(side) and cheaters.has(side) => if rng.below(4) == 0 {
      :cheat(side)
    } else {
      :send_by_hand(side, to, any_message(edit rng, attempts))
    }
    else => :wait(time)
  }
}

// What's put right before a story finishes.
type Ending =
  | untouched
  | mended    // The arbiter's links work, and the nodes that were down restart.
  | rebooted  // The other nodes restart too. That forestalls any crash that's still to come.

fn repair(edit simulation: Simulation, ending: Ending) {
  if ending == :untouched { return }
  for side in Side.all {
    simulation.apply(:link(Link { from: :party(side), to: :arbiter }, :mend))
    simulation.apply(:link(Link { from: :arbiter, to: :party(side) }, :mend))
  }

  for node in nodes {
    if ending == :rebooted and not simulation.down.has(node) { simulation.apply(:crash(node)) }
    if simulation.down.has(node) { simulation.apply(:restart(node)) }
  }
}

fn conclude(
  take simulation: Simulation,
  ending: Ending,
  responder_text: Str = bicycle_text,
) -> Story {
  repair(edit simulation, ending)
  scripted = simulation.trace.size
  simulation.finish()

  // No deal has an empty text, so every token is printed with its own.
  Story {
    printed: whole_report(simulation, ""),
    responder_text,
    resends: simulation.world.settings.resends,
    attempts: simulation.world.settings.attempts,
    scripted,
    is_rebooted: ending == :rebooted,
  }
}

// In a race, the other party's latest message is due again at the moment of the withdrawal.
fn withdraw(edit simulation: Simulation, side: Side, is_racing: Bool) {
  simulation.apply(:withdraw(side))
  if not is_racing { return }
  link = Link { from: :party(side.other()), to: :party(side) }
  for fault in [Fault.mend, :delay(0), :repeat] { simulation.apply(:link(link, fault)) }
}

// Plays one story, and gives it each ending. The `quitters` may withdraw at any point.
fn stories(
  seed: u64,
  cheaters: [Side],
  settings: Settings = Settings {},
  quitters: [Side] = [],
) -> List<Story> {
  var rng = random.new(seed)
  responder_text = if rng.below(8) == 0 { bargain_text } else { bicycle_text }
  var simulation = Simulation.new(World.new(bicycle_text, responder_text, settings))

  // Later exchanges are only reached if the first goes wrong.
  if settings.attempts > 1 and rng.below(3) > 0 {
    link = pick(edit rng, [to_bob, to_alice])
    simulation.apply(:link(link, :cut))
    simulation.apply(:wait(u32(rng.below(40))))
    simulation.apply(:link(link, :mend))
  }

  // An action that makes no sense just then, such as restarting a running node, is left out.
  for _ in 0..rng.below(60) {
    for side in quitters {
      if rng.below(10) == 0 {
        withdraw(edit simulation, side, is_racing: rng.below(3) == 0) catch _ {}
      }
    }

    simulation.apply(any_action(edit rng, cheaters, settings.attempts)) catch _ {}
  }

  Ending.all.map(ending => conclude(simulation, ending, responder_text))
}

const casts: List<List<Side>> = [[], [:initiator], [:responder], [:initiator, :responder]]

test "every story ends fairly once the arbiter can be reached" (seed: u64) {
  for cheaters in casts {
    for story in stories(seed, cheaters) { judge(story) }
  }
}

test "the stories reach the cases that matter" {
  var all = ""
  for seed in 0..300 {
    for cheaters in casts {
      for story in stories(u64(seed), cheaters) {
        judge(story)
        all += story.printed
      }
    }
  }

  for phrase in [
    "Both hold",
    "Only alice holds",
    "Only bob holds",
    "Neither holds",
    "so far",
    "will get it on reaching the arbiter",
    "can't forge",
    "the promises don't match",
    "only the initiator may cancel",
    "it's from another exchange",
    "arbiter crashes before sending arbiter's completion",
    "bob sends arbiter's completion",
    "never happened.\nNote: exchange 0 isn't",
    "make no contract.\nNote: exchange 2 isn't",
  ] {
    expect all.contains(phrase)
  }
}

fn any_settings(seed: u64) -> Settings {
  Settings { resends: Int(seed % 3), attempts: 1 + Int(seed / 3 % 4) }
}

test "so does every story with resends and attempts" (seed: u64) {
  for cheaters in casts {
    for story in stories(seed, cheaters, any_settings(seed)) { judge(story) }
  }
}

test "the stories with resends and attempts reach the cases that matter" {
  var all = ""
  for seed in u64(0)..300 {
    for cheaters in casts {
      for story in stories(seed, cheaters, any_settings(seed)) {
        judge(story)
        all += story.printed
      }
    }
  }

  offer = "alice's promise on \"{bicycle_text}\" from exchange 3 and arbiter's cancellation from exchange 2"
  for phrase in [
    "Both hold a binding contract on \"{bicycle_text}\" from exchange 3.",
    "from exchange 2. alice will get it on reaching the arbiter",
    "from exchange 2. bob cheated",
    "bob receives {offer}\n",
    "bob receives {offer}, and ignores it: it isn't expected now",
    "bob receives {offer}, and ignores it: it's on a different text",
    "alice crashes before sending {offer}",
    "alice can't forge arbiter's cancellation from exchange 2",
  ] {
    expect all.contains(phrase)
  }
}

test "so does every story with withdrawals" (seed: u64) {
  for cheaters in casts {
    for quitters in casts[1..] {
      for story in stories(seed, cheaters, any_settings(seed), quitters) { judge(story) }
    }
  }
}

test "the stories with withdrawals reach the cases that matter" {
  var all = ""
  for seed in u64(0)..300 {
    for cheaters in casts {
      for story in stories(seed, cheaters, any_settings(seed), Side.all) {
        judge(story)
        all += story.printed
      }
    }
  }

  for name in ["alice", "bob"] {
    for state in ["hasn't promised", "is still waiting", "is bound", "is released"] {
      expect all.contains("{name} is honest, has withdrawn, {state},")
    }
  }

  for message in [
    "alice's promise on \"{bicycle_text}\"",
    "bob's promise on \"{bicycle_text}\"",
    "and arbiter's cancellation",
  ] {
    expect all.contains("{message}, and ignores it: it's no longer wanted")
  }
}

test "whenever a party withdraws, and whichever link fails then, both are bound or neither" {
  var simulation = Simulation.new(agreed(Settings { resends: each(0, 1), attempts: 2 }))
  if each(false, true) {
    // The first exchange is canceled, so that the second is the one that's under way.
    simulation.apply(:link(to_bob, :cut))
    simulation.apply(:wait(u32(11 + 10 * simulation.world.settings.resends)))
    simulation.apply(:link(to_bob, :mend))
  }

  for _ in 0..each(0..=5) { simulation.apply(:wait(1)) }
  for side in each(casts[1..]) { simulation.apply(:withdraw(side)) }
  simulation.apply(:link(each(to_bob, to_alice), each(Fault.cut, :mend)))
  story = conclude(simulation, each(Ending.untouched, :rebooted))
  judge(story)
  expect not story.printed.contains("Only") and not story.printed.contains("waiting")
}

// Bob first asks the arbiter at 11s, so Alice is in time if she withdraws before then.
test "an alice who withdraws in time isn't bound, whenever she restarts" {
  withdrawal = each(0..=10)
  restarts = [each(0..=12), each(0..=12)]
  var simulation = Simulation.new(agreed())
  simulation.apply(:link(to_alice, :cut))
  for second in 0..=12 {
    simulation.apply(:wait(if second == 0 { 0 } else { 1 }))
    if second == withdrawal { simulation.apply(:withdraw(:initiator)) }
    if restarts.has(second) {
      simulation.apply(:crash(:party(:initiator)))
      simulation.apply(:restart(:party(:initiator)))
    }
  }

  expect conclude(simulation, :untouched).printed.ends_with("\nNeither holds a binding contract.\n")
}

// Anything goes that can't make an answer late. A round trip takes at most 10s, of which
// `to_bob_limit` is for the way to Bob, and a party that crashes is back before it misses anything.
fn any_harmless_actions(edit rng: random.Rng, to_bob_limit: u32) -> List<Action> {
  (link, limit) = pick(edit rng, [(to_bob, to_bob_limit), (to_alice, 10 - to_bob_limit)])
  party = link.from
  arbiter_link =
    pick(edit rng, [Link { from: party, to: :arbiter }, Link { from: :arbiter, to: party }])
  match rng.below(8) {
    0 | 1 => [:link(link, :delay(pick(edit rng, [limit, limit, limit / 2, 0])))]
    2 => [:link(link, :repeat)]
    3 => [:link(arbiter_link, pick(edit rng, [Fault.delay(30), :cut, :mend]))]
    4 => [pick(edit rng, [Action.crash(:arbiter), :restart(:arbiter)])]
    5 => [:crash(party), :restart(party)]
    else => [:wait(pick(edit rng, [u32(0), 1, 1, 2, 5, 30]))]
  }
}

fn expect_no_arbiter(story: Story) {
  trace = read_trace(story.printed)
  expect not trace.any(line => line.deed.contains("arbiter's"))
  expect not trace.any(line => line.deed.starts_with("sends") and line.deed.ends_with("arbiter"))
  expect story.printed.ends_with(
    "\narbiter has issued nothing.\n\nBoth hold a binding contract on \"A bicycle for $80\".\n"
  )
}

test "the arbiter hears nothing of a story in which every answer comes in time" (seed: u64) {
  var rng = random.new(seed)
  for to_bob_limit in u32(0)..=10 {
    var simulation = Simulation.new(agreed(pick(edit rng, [Settings {}, any_settings(seed)])))
    simulation.apply(:link(to_bob, :delay(to_bob_limit)))
    simulation.apply(:link(to_alice, :delay(10 - to_bob_limit)))
    for _ in 0..rng.below(40) {
      for action in any_harmless_actions(edit rng, to_bob_limit) {
        simulation.apply(action) catch :nothing_to_repeat(_) | :is_down(_) | :is_up(_) {}
      }
    }

    story = conclude(simulation, :untouched)
    judge(story)
    expect_no_arbiter(story)
    expect not story.printed.contains("times out")
  }
}

test "a party turns to the arbiter just if a round trip takes over 10s" {
  there = u32(each(0..=12))
  back = u32(each(0..=12))
  var simulation = Simulation.new(agreed())
  simulation.apply(:link(to_bob, :delay(there)))
  simulation.apply(:link(to_alice, :delay(back)))
  story = conclude(simulation, :untouched)
  judge(story)
  if there + back <= 10 {
    expect_no_arbiter(story)
    expect not story.printed.contains("times out")
  } else {
    expect story.printed.contains("arbiter receives")
  }
}

// Runs the clock a second at a time. The first messages between the parties are lost or not, as
// `losses` says. A link is only cut for a second in which a trial shows that it's used.
fn with_losses(take simulation: Simulation, losses: [Bool]) -> Simulation {
  var used = 0
  for second in 0..100 {
    tick = Action.wait(if second == 0 { 0 } else { 1 })
    var trial = copy simulation
    trial.apply(tick)
    for entry in trial.trace[simulation.trace.size..] {
      :sent(sent) = entry.event else continue
      if sent.from == :arbiter or sent.to == :arbiter { continue }
      fault = if losses.get(used) == true { Fault.cut } else { :mend }
      simulation.apply(:link(Link { from: sent.from, to: sent.to }, fault))
      used += 1
    }

    simulation.apply(tick)
  }

  simulation
}

test "the arbiter hears nothing if no more messages are lost than there are resends" {
  pattern = each(0..256)
  losses = List.filled_by(8, index => (pattern >> index) % 2 == 1)
  world = agreed(Settings { resends: losses.count(it => it) })
  story = conclude(with_losses(Simulation.new(world), losses), :untouched)
  judge(story)
  expect story.printed.contains("the link loses") == (pattern % 16 != 0)
  expect_no_arbiter(story)
}
