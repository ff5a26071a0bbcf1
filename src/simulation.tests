import ./party { Settings, Stage }
import ./samples { agreed, bicycle, run }

const alice = Node.party(:initiator)
const bob = Node.party(:responder)

fn link(from: Node, to: Node, fault: Fault) -> Action { :link(Link { from, to }, fault) }

fn Simulation.stages(self) -> (Stage?, Stage?) {
  (@world.stage(:initiator), @world.stage(:responder))
}

fn Simulation.timeouts(self, side: Side) -> List<Int> {
  @trace.filter(entry => entry.event == :timed_out(side)).map(entry => entry.time)
}

test "with no faults, both are bound in four seconds" {
  simulation = run([])
  expect simulation.stages() == (:bound, :bound)
  expect simulation.now == 4 and simulation.trace.size == 8
}

test "an answer that comes just as patience runs out is in time, and a later one isn't" {
  expect run([link(bob, alice, :delay(9))]).world.arbiter.rulings.is_empty()
  expect run([link(bob, alice, :delay(10))]).timeouts(:initiator) == [10]
}

test "a lost promise ends in a cancellation" {
  expect run([link(alice, bob, :cut)]).stages() == (:canceled, :idle)
  expect run([link(bob, alice, :cut)]).stages() == (:canceled, :canceled)
}

test "a lost signature is made up for by the arbiter" {
  simulation = run([:wait(1), each(link(alice, bob, :cut), link(bob, alice, :cut))])
  expect simulation.stages() == (:bound, :bound)
  expect simulation.world.arbiter.rulings.get(1) == :completion(bicycle())
}

test "a request to complete can overtake a request to cancel" {
  simulation = run([link(bob, alice, :cut), link(alice, :arbiter, :delay(5))])
  expect simulation.stages() == (:bound, :bound)
}

test "a party asks ever less often until the arbiter answers" {
  simulation = run([
    link(alice, bob, :cut),
    link(:arbiter, alice, :cut),
    :wait(100),
    link(:arbiter, alice, :mend),
  ])
  expect simulation.timeouts(:initiator) == [10, 30, 70, 150]
  expect simulation.stages() == (:canceled, :idle)
}

test "a withdrawn initiator asks at once, even if it already has, and then ever less often" {
  simulation = run([
    link(alice, bob, :cut),
    link(alice, :arbiter, :cut),
    :wait(35),
    :withdraw(:initiator),
    :wait(100),
  ])
  expect simulation.timeouts(:initiator) == [10, 30, 35, 55, 95, 175]
}

test "a run ends even if the arbiter is never reached" {
  simulation = run([link(alice, bob, :cut), link(alice, :arbiter, :cut), :wait(u32.max_value())])
  expect simulation.stages() == (:canceling, :idle)
  expect simulation.timeouts(:initiator).size == 29
}

test "a repeated message is ignored, and doesn't put off a timeout" {
  simulation = run([link(bob, alice, :cut), :wait(5), link(alice, bob, :repeat)])
  expect simulation.trace.any(
    entry => entry.time == 6 and entry.event is :delivered(_, :ignored(_))
  )
  expect simulation.timeouts(:responder) == [11]
}

test "an unused link has nothing to repeat" {
  expect run([link(alice, bob, :repeat)]) fails :nothing_to_repeat(_)
}

test "both are bound whenever a party crashes, once it restarts" {
  node = each(alice, bob)
  simulation = run([:wait(each(2, 3, 4)), :crash(node), :wait(1000), :restart(node)])
  expect simulation.stages() == (:bound, :bound)
}

test "a party that's down does nothing" {
  simulation = run([:wait(2), :crash(alice), :wait(1000)])
  expect simulation.stages() == (:committed, :bound)
  expect simulation.timeouts(:initiator).is_empty()
}

test "an initiator that was down from the outset starts when it comes up" {
  simulation = run([:crash(alice), :wait(50), :restart(alice)])
  expect simulation.stages() == (:bound, :bound) and simulation.now == 54
}

test "an initiator that crashed before sending its signature remembers it, and doesn't cancel" {
  simulation = run([:wait(1), :crash_before_sending(alice), :wait(1), :restart(alice)])
  expect simulation.timeouts(:initiator) == [12]
  expect not simulation.world.sent.any(sent => sent.message is :single(:cancel_request(_, _)))
  expect simulation.stages() == (:bound, :bound)
}

test "a crash takes the place of one that was still to come" {
  simulation = run([:crash_before_sending(bob), :crash(bob), :restart(bob)])
  expect simulation.down.is_empty() and simulation.stages() == (:bound, :bound)
}

test "a crash that's replaced, comes second or is still to come is unmade, and one that's made isn't" {
  plan = Action.crash_before_sending(bob)
  simulation =
    run([plan, :crash(bob), :restart(bob), :crash_before_sending(:arbiter), plan, plan, :wait(1)])
  expect simulation.unmade_crashes() == [0, 5]
  expect run([:crash_before_sending(:arbiter), plan, :crash(bob), :crash(alice)]).unmade_crashes()
    == [0, 1]
}

test "a node can only crash while it's up, and restart while it's down" {
  node = each(alice, :arbiter)
  expect run([:crash(node), each(Action.crash(node), :crash_before_sending(node))]) fails :is_down(
    _
  )
  expect run([:crash_before_sending(node), :restart(node)]) fails :is_up(_)
}

test "only a cheater that's up can send by hand" {
  send = Action.send_by_hand(:responder, alice, :single(:promise(:responder, bicycle())))
  expect run([send]) fails :is_honest(:responder)
  expect run([:cheat(:responder), :crash(bob), send]) fails :is_down(_)
  expect run([:cheat(:responder), :cheat(:responder)]) fails :is_cheating(:responder)
}

test "a cheater does nothing by itself" {
  expect run([:cheat(:initiator)]).world.sent.is_empty()
  expect run([:wait(1), :cheat(:initiator), :wait(100)]).timeouts(:initiator).is_empty()
}

test "a party that's already waiting when the simulation begins has a timer" {
  var world = agreed()
  promise = world.start() else panic("the initiator opens")
  _ = world.deliver(promise)
  var simulation = Simulation.new(world)
  simulation.finish()
  expect simulation.stages() == (:canceled, :canceled)
}

test "a party resends every 10s, and only then asks the arbiter ever less often" {
  simulation = run(
    [link(alice, bob, :cut), link(alice, :arbiter, :cut), :wait(100)],
    agreed(Settings { resends: 2 }),
  )
  expect simulation.timeouts(:initiator) == [10, 20, 30, 50, 90, 170]
}

test "each message has its own resends, which go on after the script's end" {
  simulation = run(
    [link(alice, bob, :cut), :wait(5), link(alice, bob, :mend), :wait(6), link(alice, bob, :cut)],
    agreed(Settings { resends: 1 }),
  )
  expect simulation.timeouts(:initiator) == [10, 22, 32]
  expect simulation.timeouts(:responder) == [21, 31]
  expect simulation.stages() == (:bound, :bound)
}
