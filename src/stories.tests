// Plays generated stories, and judges each from its printed report, as a user would. This covers
// what the proofs leave out: the timers, the links, the crashes and the wording.
import random
import ./audit { Story, judge }
import ./party { Settings }
import ./reader { read_trace }
import ./samples { agreed, bicycle_text }
import ./simulation { Fault, Simulation }
import ./storyteller {
  Ending, Mix, any_harmless_actions, any_settings, casts, conclude, pick, stories, to_alice, to_bob,
  with_losses,
}

fn judge_all(drawn: [Story]) {
  for story in drawn { judge(story) }
}

// Each mix has a test of its own, since a test that did them all would get a fifth of the seeds.
test "every story ends fairly once the arbiter can be reached" (seed: u64) {
  judge_all(stories(seed, :plain))
}

test "so does every story with resends and attempts" (seed: u64) {
  judge_all(stories(seed, :retrying))
}

test "so does every story in which alice may withdraw" (seed: u64) {
  judge_all(stories(seed, :alice_withdraws))
}

test "so does every story in which bob may withdraw" (seed: u64) {
  judge_all(stories(seed, :bob_withdraws))
}

test "so does every story in which both may withdraw" (seed: u64) {
  judge_all(stories(seed, :both_withdraw))
}

test "the stories reach the cases that matter" {
  (mix, phrases) = each(
    (Mix.plain, plain_phrases()),
    (Mix.retrying, retrying_phrases()),
    (Mix.both_withdraw, withdrawal_phrases()),
  )
  var all = ""
  for seed in u64(0)..300 {
    drawn = stories(seed, mix)
    judge_all(drawn)
    for story in drawn { all += story.printed }
  }

  for phrase in phrases { expect all.contains(phrase) }
}

fn plain_phrases() -> List<Text> {
  [
    "Both hold",
    "Only alice holds",
    "Only bob holds",
    "Neither holds",
    "so far",
    "will get it on reaching the arbiter",
    "can't forge",
    "the promises don't match",
    "only the initiator may cancel",
    "it's from another exchange",
    "arbiter crashes before sending arbiter's completion",
    "bob sends arbiter's completion",
    "never happened.\nNote: exchange 0 isn't",
    "make no contract.\nNote: exchange 2 isn't",
  ]
}

fn retrying_phrases() -> List<Text> {
  offer = "alice's promise on \"{bicycle_text}\" from exchange 3 and arbiter's cancellation from exchange 2"
  [
    "Both hold a binding contract on \"{bicycle_text}\" from exchange 3.",
    "from exchange 2. alice will get it on reaching the arbiter",
    "from exchange 2. bob cheated",
    "bob receives {offer}\n",
    "bob receives {offer}, and ignores it: it isn't expected now",
    "bob receives {offer}, and ignores it: it's on a different text",
    "alice crashes before sending {offer}",
    "alice can't forge arbiter's cancellation from exchange 2",
  ]
}

fn withdrawal_phrases() -> List<Text> {
  var phrases = List<Text>()
  for name in ["alice", "bob"] {
    for state in ["hasn't promised", "is still waiting", "is bound", "is released"] {
      phrases.push("{name} is honest, has withdrawn, {state},")
    }
  }

  for message in [
    "alice's promise on \"{bicycle_text}\"",
    "bob's promise on \"{bicycle_text}\"",
    "and arbiter's cancellation",
  ] {
    phrases.push("{message}, and ignores it: it's no longer wanted")
  }

  phrases
}

test "whenever a party withdraws, and whichever link fails then, both are bound or neither" {
  var simulation = Simulation.new(agreed(Settings { resends: each(0, 1), attempts: 2 }))
  if each(false, true) {
    // The first exchange is canceled, so that the second is the one that's under way.
    simulation.apply(:link(to_bob, :cut))
    simulation.apply(:wait(u32(11 + 10 * simulation.world.settings.resends)))
    simulation.apply(:link(to_bob, :mend))
  }

  for _ in 0..each(0..=5) { simulation.apply(:wait(1)) }
  for side in each(casts[1..]) { simulation.apply(:withdraw(side)) }
  simulation.apply(:link(each(to_bob, to_alice), each(Fault.cut, :mend)))
  story = conclude(simulation, each(Ending.untouched, :rebooted))
  judge(story)
  expect not story.printed.contains("Only") and not story.printed.contains("waiting")
}

// Bob first asks the arbiter at 11s, so Alice is in time if she withdraws before then.
test "an alice who withdraws in time isn't bound, whenever she restarts" {
  withdrawal = each(0..=10)
  restarts = [each(0..=12), each(0..=12)]
  var simulation = Simulation.new(agreed())
  simulation.apply(:link(to_alice, :cut))
  for second in 0..=12 {
    simulation.apply(:wait(if second == 0 { 0 } else { 1 }))
    if second == withdrawal { simulation.apply(:withdraw(:initiator)) }
    if restarts.has(second) {
      simulation.apply(:crash(:party(:initiator)))
      simulation.apply(:restart(:party(:initiator)))
    }
  }

  expect conclude(simulation, :untouched).printed.ends_with("\nNeither holds a binding contract.\n")
}

fn expect_no_arbiter(story: Story) {
  trace = read_trace(story.printed)
  expect not trace.any(line => line.deed.contains("arbiter's"))
  expect not trace.any(line => line.deed.starts_with("sends") and line.deed.ends_with("arbiter"))
  expect story.printed.ends_with(
    "\narbiter has issued nothing.\n\nBoth hold a binding contract on \"A bicycle for $80\".\n"
  )
}

test "the arbiter hears nothing of a story in which every answer comes in time" (seed: u64) {
  var rng = random.new(seed)
  for to_bob_limit in u32(0)..=10 {
    var simulation = Simulation.new(agreed(pick(edit rng, [Settings {}, any_settings(seed)])))
    simulation.apply(:link(to_bob, :delay(to_bob_limit)))
    simulation.apply(:link(to_alice, :delay(10 - to_bob_limit)))
    for _ in 0..rng.below(40) {
      for action in any_harmless_actions(edit rng, to_bob_limit) {
        simulation.apply(action) catch :nothing_to_repeat(_) | :is_down(_) | :is_up(_) {}
      }
    }

    story = conclude(simulation, :untouched)
    judge(story)
    expect_no_arbiter(story)
    expect not story.printed.contains("times out")
  }
}

test "a party turns to the arbiter just if a round trip takes over 10s" {
  there = u32(each(0..=12))
  back = u32(each(0..=12))
  var simulation = Simulation.new(agreed())
  simulation.apply(:link(to_bob, :delay(there)))
  simulation.apply(:link(to_alice, :delay(back)))
  story = conclude(simulation, :untouched)
  judge(story)
  if there + back <= 10 {
    expect_no_arbiter(story)
    expect not story.printed.contains("times out")
  } else {
    expect story.printed.contains("arbiter receives")
  }
}

test "the arbiter hears nothing if no more messages are lost than there are resends" {
  pattern = each(0..256)
  losses = List.filled_by(8, index => (pattern >> index) % 2 == 1)
  world = agreed(Settings { resends: losses.count(it => it) })
  story = conclude(with_losses(Simulation.new(world), losses), :untouched)
  judge(story)
  expect story.printed.contains("the link loses") == (pattern % 16 != 0)
  expect_no_arbiter(story)
}
