// Draws and plays the stories that stories.tests uses. audit.tests judges them.
import random
import ./audit { Story }
import ./party { Settings }
import ./samples { bargain, bargain_text, bicycle, bicycle_text, whole_report }
import ./simulation { Action, Fault, Link, Simulation }
import ./tokens { Deal, Message, Node, Side, Token }
import ./world { World }

const nodes: List<Node> = [:party(:initiator), :party(:responder), :arbiter]
pub const to_bob = Link { from: :party(:initiator), to: :party(:responder) }
pub const to_alice = Link { from: :party(:responder), to: :party(:initiator) }

// Times cluster around a message's delay and a party's patience, where the races are.
fn any_time(edit rng: random.Rng) -> u32 { pick(edit rng, [u32(0), 1, 1, 1, 2, 8, 9, 10, 11, 30]) }

pub fn pick<T: Copy>(edit rng: random.Rng, choices: [T]) -> T { choices[rng.below(choices.size)] }

// Most are as agreed, but some have another text, or the next exchange's number.
fn any_deal(edit rng: random.Rng, exchange: Int) -> Deal {
  match rng.below(6) {
    0 => Deal { ..bargain(), exchange }
    1 => Deal { ..bicycle(), exchange: exchange + 1 }
    else => Deal { ..bicycle(), exchange }
  }
}

fn any_message(edit rng: random.Rng, attempts: Int) -> Message {
  side = pick(edit rng, Side.all)
  exchange = 1 + rng.below(attempts)
  deal = any_deal(edit rng, exchange)
  other_deal = any_deal(edit rng, exchange)
  messages: List<Message> = [
    :single(:promise(side, deal)),
    :single(:signature(side, deal)),
    :single(:cancel_request(side, deal.exchange)),
    :single(pick(edit rng, [Token.cancellation(deal.exchange), :completion(deal)])),
    :pair(:promise(side, deal), :promise(side.other(), other_deal)),
    :pair(:promise(:initiator, deal), :cancellation(other_deal.exchange - 1)),
  ]
  pick(edit rng, messages)
}

fn any_action(edit rng: random.Rng, cheaters: [Side], attempts: Int) -> Action {
  from = pick(edit rng, nodes)
  to = pick(edit rng, nodes.filter(node => node != from))
  time = any_time(edit rng)
  match rng.below(10) {
    0 | 1 => :link(Link { from, to }, pick(edit rng, [Fault.delay(time), :cut, :mend, :repeat]))
    2 => pick(edit rng, [Action.crash(from), :crash_before_sending(from), :restart(from)])
    3..=7 if from is :party(side) and cheaters.has(side) => if rng.below(4) == 0 {
      :cheat(side)
    } else {
      :send_by_hand(side, to, any_message(edit rng, attempts))
    }
    else => :wait(time)
  }
}

// What's put right before a story finishes.
pub type Ending =
  | untouched
  | mended    // The arbiter's links work, and the nodes that were down restart.
  | rebooted  // The other nodes restart too. That forestalls any crash that's still to come.

fn repair(edit simulation: Simulation, ending: Ending) {
  if ending == :untouched { return }
  for side in Side.all {
    simulation.apply(:link(Link { from: :party(side), to: :arbiter }, :mend))
    simulation.apply(:link(Link { from: :arbiter, to: :party(side) }, :mend))
  }

  for node in nodes {
    if ending == :rebooted and not simulation.down.has(node) { simulation.apply(:crash(node)) }
    if simulation.down.has(node) { simulation.apply(:restart(node)) }
  }
}

// Gives the story its ending, runs until nothing more can happen, and prints the report.
pub fn conclude(
  take simulation: Simulation,
  ending: Ending,
  responder_text: Str = bicycle_text,
) -> Story {
  repair(edit simulation, ending)
  scripted = simulation.trace.size
  simulation.finish()

  // No deal has an empty text, so every token is printed with its own.
  Story {
    printed: whole_report(simulation, ""),
    responder_text,
    resends: simulation.world.settings.resends,
    attempts: simulation.world.settings.attempts,
    scripted,
    is_rebooted: ending == :rebooted,
  }
}

// In a race, the other party's latest message is due again at the moment of the withdrawal.
fn withdraw(edit simulation: Simulation, side: Side, is_racing: Bool) {
  simulation.apply(:withdraw(side))
  if not is_racing { return }
  link = Link { from: :party(side.other()), to: :party(side) }
  for fault in [Fault.mend, :delay(0), :repeat] { simulation.apply(:link(link, fault)) }
}

// Each choice of parties: neither, one or both.
pub const casts: List<List<Side>> = [[], [:initiator], [:responder], [:initiator, :responder]]

// What a story may have, besides faults and cheating. The `quitters` may withdraw at any point.
pub table Mix     | has_settings: Bool | quitters: [Side] {
  plain           | false              | []
  retrying        | true               | []
  alice_withdraws | true               | [:initiator]
  bob_withdraws   | true               | [:responder]
  both_withdraw   | true               | [:initiator, :responder]
}

// A seed's stories, with each choice of cheaters and each ending.
pub fn stories(seed: u64, mix: Mix) -> List<Story> {
  settings = if mix.has_settings { any_settings(seed) } else { Settings {} }
  casts.flat_map(cheaters => play_story(seed, cheaters, settings, mix.quitters))
}

// Plays one story, and gives it each ending.
fn play_story(seed: u64, cheaters: [Side], settings: Settings, quitters: [Side]) -> List<Story> {
  var rng = random.new(seed)
  responder_text = if rng.below(8) == 0 { bargain_text } else { bicycle_text }
  var simulation = Simulation.new(World.new(bicycle_text, responder_text, settings))

  // Later exchanges are only reached if the first goes wrong.
  if settings.attempts > 1 and rng.below(3) > 0 {
    link = pick(edit rng, [to_bob, to_alice])
    simulation.apply(:link(link, :cut))
    simulation.apply(:wait(u32(rng.below(40))))
    simulation.apply(:link(link, :mend))
  }

  // An action that makes no sense just then, such as restarting a running node, is left out.
  for _ in 0..rng.below(60) {
    for side in quitters {
      if rng.below(10) == 0 {
        withdraw(edit simulation, side, is_racing: rng.below(3) == 0) catch _ {}
      }
    }

    simulation.apply(any_action(edit rng, cheaters, settings.attempts)) catch _ {}
  }

  Ending.all.map(ending => conclude(simulation, ending, responder_text))
}

pub fn any_settings(seed: u64) -> Settings {
  Settings { resends: Int(seed % 3), attempts: 1 + Int(seed / 3 % 4) }
}

// Anything goes that can't make an answer late. A round trip takes at most 10s, of which
// `to_bob_limit` is for the way to Bob, and a party that crashes is back before it misses anything.
pub fn any_harmless_actions(edit rng: random.Rng, to_bob_limit: u32) -> List<Action> {
  (link, limit) = pick(edit rng, [(to_bob, to_bob_limit), (to_alice, 10 - to_bob_limit)])
  party = link.from
  arbiter_link =
    pick(edit rng, [Link { from: party, to: :arbiter }, Link { from: :arbiter, to: party }])
  match rng.below(8) {
    0 | 1 => [:link(link, :delay(pick(edit rng, [limit, limit, limit / 2, 0])))]
    2 => [:link(link, :repeat)]
    3 => [:link(arbiter_link, pick(edit rng, [Fault.delay(30), :cut, :mend]))]
    4 => [pick(edit rng, [Action.crash(:arbiter), :restart(:arbiter)])]
    5 => [:crash(party), :restart(party)]
    else => [:wait(pick(edit rng, [u32(0), 1, 1, 2, 5, 30]))]
  }
}

// Runs the clock a second at a time. The first messages between the parties are lost or not, as
// `losses` says. A link is only cut for a second in which a trial shows that it's used.
pub fn with_losses(take simulation: Simulation, losses: [Bool]) -> Simulation {
  var used = 0
  for second in 0..100 {
    tick = Action.wait(if second == 0 { 0 } else { 1 })
    var trial = copy simulation
    trial.apply(tick)
    for entry in trial.trace[simulation.trace.size..] {
      :sent(sent) = entry.event else continue
      if sent.from == :arbiter or sent.to == :arbiter { continue }
      fault = if losses.get(used) == true { Fault.cut } else { :mend }
      simulation.apply(:link(Link { from: sent.from, to: sent.to }, fault))
      used += 1
    }

    simulation.apply(tick)
  }

  simulation
}
