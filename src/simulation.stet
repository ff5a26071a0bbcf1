// Adds a clock, a faulty network and crashes to a World. This only chooses which of the World's
// steps comes next.
import ./arbiter { is_request }
import ./terms
import ./tokens { Envelope, Message, Node, Side, Token }
import ./world { Effect, World }

// Times are in seconds.
const usual_delay = 1
const first_patience = 10

// A link carries messages one way.
pub data Link { from: Node, to: Node }

pub type Fault =
  | delay(u32)  // Later messages take this long.
  | cut         // Later messages are lost.
  | mend
  | repeat  // The latest message is sent again.

pub type Action =
  | wait(u32)
  | link(Link, Fault)
  | crash(Node)
  | crash_before_sending(Node)  // It saves its next step, and crashes before it sends the message.
  | restart(Node)
  | withdraw(Side)
  | cheat(Side)
  | send_by_hand(Side, to: Node, Message)

// Why an action can't be taken.
pub type Mistake =
  | nothing_to_repeat(Link)
  | is_down(Node)
  | is_up(Node)
  | is_honest(Side)
  | is_cheating(Side)
  | has_withdrawn(Side)

pub type Event =
  | link_changed(Link, Fault)
  | sent(Envelope)
  | lost(Envelope)
  | delivered(Envelope, Effect)
  | timed_out(Side)
  | crashed(Node, unsent: Message?)
  | missed(Envelope)  // It arrived while its node was down.
  | restarted(Node)
  | withdrew(Side)
  | began_cheating(Side)
  | failed_to_forge(Side, Token)

pub data Entry { time: Int, event: Event }

type LinkState { delay: Int = usual_delay, is_cut: Bool = false, latest: Envelope? = none }
type Flight { arrival: Int, sequence: Int, envelope: Envelope }
type Timer { due: Int, patience: Int = first_patience }

pub type Simulation {
  pub readonly world: World,
  pub readonly trace: List<Entry> = [],
  pub readonly down: Set<Node> = Set(),
  actions_taken: Int = 0,
  // A crash before sending is known by its action's index. It waits in `about_to_crash` until it
  // happens, or else it's dropped.
  about_to_crash: Map<Node, Int> = Map(),
  dropped_crashes: List<Int> = [],
  now: Int = 0,
  links: Map<Link, LinkState> = Map(),
  in_flight: Heap<Flight> = Heap(),
  timers: Map<Side, Timer> = Map(),  // when each party that's waiting will time out
  has_started: Bool = false,         // The initiator has had its turn to open the first exchange.
}
  // No step, such as a restart, loses a ruling or a token, or changes a party's terms.
  claim every method { @world.follows(old @world) }
  claim every method except [apply, cheat] {
    every side: Side { @world.is_honest(side) == (old @world).is_honest(side) }
  }
  claim every method except [apply, cheat, withdraw] {
    every side: Side {
      @world.has_withdrawn(side) == (old @world).has_withdrawn(side)
    }
  }
  // A party that hasn't promised never times out.
  claim every side: Side {
    if @timers.has(side) { @world.stage(side) != :idle }
  }
  // The network only carries, or repeats, what a node has sent.
  claim every flight in @in_flight.items() { @world.sent.has(flight.envelope) }
  claim every _, link in @links {
    if link.latest is some(envelope) { @world.sent.has(envelope) }
  }

// A party that's up and waiting has a timer running, so it will ask the arbiter.
pub spec fn Simulation.has_timers(self) -> Bool {
  every side: Side {
    if terms.is_waiting(@world, side) and not @down.has(:party(side)) { @timers.has(side) }
  }
}

// The next five terms are for rule 9 in NOTES.md: a withdrawn initiator asks to cancel at once. On
// purpose they don't call `initiator_is_backing_out`, which is the code that they check.

// The initiator is up and waiting, and has withdrawn without signing.
spec fn Simulation.initiator_wants_out(self) -> Bool {
  @world.initiator is :honest(party)
    and party.has_withdrawn
    and terms.is_waiting(@world, :initiator)
    and not party.evidence.has(:signature(:initiator, party.deal))
    and not @down.has(:party(:initiator))
}

// It wants out, and hasn't yet asked to cancel.
spec fn Simulation.initiator_owes_cancel_request(self) -> Bool {
  @initiator_wants_out()
    and @world.initiator is :honest(party)
    and not party.evidence.has(:cancel_request(:initiator, party.deal.exchange))
}

spec fn Simulation.initiator_times_out_by(self, moment: Int) -> Bool {
  @timers.get(:initiator) is some(timer) and timer.due <= moment
}

// The rule itself: an initiator that owes that request times out before the clock moves on.
pub spec fn Simulation.initiator_cancels_at_once(self) -> Bool {
  if @initiator_owes_cancel_request() { @initiator_times_out_by(@now) }
}

// What keeps the rule from one step to the next: if the initiator owes the request, it already did,
// and its timeout is as it was or is due now.
spec fn Simulation.initiator_is_not_put_off_since(self, earlier: Simulation) -> Bool {
  if @initiator_owes_cancel_request() {
    earlier.initiator_owes_cancel_request()
      and (@timers.get(:initiator) == earlier.timers.get(:initiator)
        or @initiator_times_out_by(@now))
  }
}

// The party and the arbiter are up, and the links between them work both ways.
pub spec fn Simulation.can_reach_arbiter(self, side: Side) -> Bool {
  not @down.has(:party(side))
    and not @down.has(:arbiter)
    and @is_working(Link { from: :party(side), to: :arbiter })
    and @is_working(Link { from: :arbiter, to: :party(side) })
}

spec fn Simulation.is_working(self, link: Link) -> Bool { @links.get(link)?.is_cut != true }

// If this party is waiting and can reach the arbiter, it's going to ask, or its request or the
// answer is on the way.
spec fn Simulation.is_served(self, side: Side) -> Bool {
  if terms.is_waiting(@world, side) and @can_reach_arbiter(side) {
    @timers.has(side) or any flight in @in_flight.items() { is_help(@world, flight.envelope, side) }
  }
}

// Whether this is an honest party's request about its current exchange, or the ruling on that.
spec fn is_help(world: World, envelope: Envelope, side: Side) -> Bool {
  terms.player(world, side) is :honest(party)
    and if envelope.to == :arbiter {
      envelope.from == :party(side) and is_request(envelope.message, party.deal.exchange)
    } else {
      envelope.from == :arbiter
        and envelope.to == :party(side)
        and envelope.message is :single(ruling)
        and world.arbiter.rulings.get(party.deal.exchange) == ruling
    }
}

pub fn Simulation.new(take world: World) -> Simulation {
  claim identical(result.world, world)
  claim result.has_timers() and result.initiator_cancels_at_once()

  var simulation = Simulation { world }
  simulation.reset_timer(:initiator)
  simulation.reset_timer(:responder)
  simulation
}

pub fn Simulation.apply(edit self, action: Action) {
  claim if (old self).has_timers() { @has_timers() }

  // An initiator that wants out is due at once when it withdraws or restarts. However short a wait
  // is, it has asked to cancel by the end of it.
  claim if (old self).initiator_cancels_at_once() {
    @initiator_cancels_at_once() and if action is :wait(_) { not @initiator_owes_cancel_request() }
  }

  claim if succeeds and action is :withdraw(:initiator) | :restart(:party(:initiator)) {
    if @initiator_wants_out() { @initiator_times_out_by(@now) }
  }

  // A side stays honest until the script says otherwise.
  claim every side: Side {
    @world.is_honest(side) == ((old @world).is_honest(side) and action != :cheat(side))
  }

  // An honest side withdraws just when the script says so.
  claim every side: Side {
    if succeeds and terms.is_honest(@world, side) {
      terms.has_withdrawn(@world, side)
        == (terms.has_withdrawn(old @world, side) or action == :withdraw(side))
    }
  }

  // A fault by itself gives nobody anything, and takes nothing away.
  claim if action is :link(_, _) | :crash(_) | :crash_before_sending(_) | :restart(_) {
    identical(@world, old @world)
  }

  match action {
    :wait(seconds) => {
      end = @now + seconds
      while @next_time() is some(time) and time <= end {
        invariant if (old self).has_timers() { @has_timers() }
        invariant if (old self).initiator_cancels_at_once() and @initiator_owes_cancel_request() {
          @initiator_times_out_by(old @now)
        }

        invariant every side: Side { @world.is_honest(side) == (old @world).is_honest(side) }
        invariant every side: Side {
          @world.has_withdrawn(side) == (old @world).has_withdrawn(side)
        }

        @advance(time, may_retry: true)
      }

      @now = end
    }
    :link(link, fault) => @disturb(link, fault)
    :crash(node) => {
      @check_is_up(node)
      @crash(node, unsent: none)
    }
    :crash_before_sending(node) => @plan_crash(node)
    :restart(node) => @restart(node)
    :withdraw(side) => @withdraw(side)
    :cheat(side) => @cheat(side)
    :send_by_hand(side, to, message) => @send_by_hand(side, to, message)
  }

  @actions_taken += 1
}

// The actions that asked for a crash before sending and haven't made one, in order. Each is given
// by its index among all the actions that were taken.
pub fn Simulation.unmade_crashes(self) -> List<Int> {
  (@dropped_crashes + @about_to_crash.values()).sorted()
}

// Runs until nothing more can happen. No fault will be mended from here on, so each party asks the
// arbiter at most once more in each exchange: a second request could only fare the same. Resends
// and attempts go on, since they run out.
pub fn Simulation.finish(edit self) {
  // Nobody who can reach the arbiter is left waiting.
  claim if (old self).has_timers() {
    every side: Side {
      not (@can_reach_arbiter(side) and terms.is_waiting(@world, side))
    }
  }

  while @next_time() is some(time) {
    invariant if (old self).has_timers() {
      every side: Side { @is_served(side) }
    }

    @advance(time, may_retry: false)
  }
}

fn Simulation.next_time(self) -> Int? {
  claim (result is none) == (@timers.is_empty() and @in_flight.is_empty() and not @is_start_due())
  claim if @timers.get(:initiator) is some(timer) { result is some(time) and time <= timer.due }

  var times = @timers.map((_, timer) => timer.due)
  if @in_flight.peek() is some(flight) { times.push(flight.arrival) }
  if @is_start_due() { times.push(@now) }
  times.min()
}

// The initiator starts when the clock first runs while it's up, so that faults can be set up before
// then.
fn Simulation.is_start_due(self) -> Bool { not @has_started and not @down.has(:party(:initiator)) }

// Takes one step that's due. Messages go first, and the initiator before the responder.
fn Simulation.advance(edit self, time: Int, may_retry: Bool) {
  claim @now == time and @initiator_is_not_put_off_since(old self)
  claim if may_retry and (old self).has_timers() { @has_timers() }
  claim every party: Side {
    if (old self).is_served(party) { @is_served(party) }
  }

  @now = time
  if @in_flight.peek()?.arrival == time and @in_flight.pop(arrives_first) is some(flight) {
    @arrive(flight.envelope)
  } else if @is_start_due() {
    @start()
  } else {
    @time_out(if @timers.get(:initiator)?.due == time { :initiator } else { :responder }, may_retry)
  }
}

fn arrives_first(a: Flight, b: Flight) -> Bool { (a.arrival, a.sequence) < (b.arrival, b.sequence) }

fn Simulation.arrive(edit self, envelope: Envelope) {
  proved require @world.sent.has(envelope)

  claim @initiator_is_not_put_off_since(old self)
  claim if (old self).has_timers() { @has_timers() }
  claim every party: Side {
    if (old self).is_served(party) or is_help(old @world, envelope, party) { @is_served(party) }
  }

  if @down.has(envelope.to) { return @record(:missed(envelope)) }
  delivery = @world.deliver(envelope)
  prove if @initiator_owes_cancel_request() { (old self).initiator_owes_cancel_request() }
  @record(:delivered(envelope, delivery.effect))
  if envelope.to is :party(side) and delivery.effect == :kept { @reset_timer(side) }
  @send(delivery.reply)
}

// An initiator that has already withdrawn, or is cheating, lets its turn pass.
fn Simulation.start(edit self) {
  claim @initiator_is_not_put_off_since(old self)
  claim if (old self).has_timers() { @has_timers() }
  claim every party: Side {
    if (old self).is_served(party) { @is_served(party) }
  }

  @has_started = true
  opening = @world.start() else return
  @reset_timer(:initiator)
  @send(opening)
}

fn Simulation.time_out(edit self, side: Side, may_retry: Bool) {
  claim @initiator_is_not_put_off_since(old self)
  claim if may_retry and (old self).has_timers() { @has_timers() }
  claim every party: Side {
    if (old self).is_served(party) { @is_served(party) }
  }

  timer = @timers.swap_remove(side) else panic("only a timer makes a party time out")
  @record(:timed_out(side))
  outgoing = @world.time_out(side)
  if outgoing?.to != :arbiter {
    @reset_timer(side)
  } else if may_retry {
    // Doubling the wait keeps a long outage from flooding the arbiter, or the trace.
    patience = timer.patience * 2
    @timers[side] = Timer { due: @now + patience, patience }
  }

  @send(outgoing)
}

fn Simulation.reset_timer(edit self, side: Side) {
  claim identical(self, Simulation { ..old self, timers: @timers })
  claim @timers.get(side.other()) == (old @timers).get(side.other())
  claim if terms.is_waiting(@world, side) { @timers.has(side) }
  claim if side == :initiator and @initiator_wants_out() { @initiator_times_out_by(@now) }

  if @world.stage(side)?.is_waiting == true {
    @timers[side] = Timer { due: @now + @first_wait(side) }
  } else {
    _ = @timers.swap_remove(side)
  }
}

// How long a waiting party's new timer runs.
fn Simulation.first_wait(self, side: Side) -> Int {
  if side == :initiator and @initiator_is_backing_out() { 0 } else { first_patience }
}

// An initiator that has withdrawn without signing has nothing to wait for, and the responder can
// bind it until its request to cancel reaches the arbiter. The responder has no such way out, since
// only the initiator may cancel.
fn Simulation.initiator_is_backing_out(self) -> Bool {
  @world.has_withdrawn(:initiator) and @world.stage(:initiator) is some(:offered | :canceling)
}

fn Simulation.send(edit self, outgoing: Envelope?) {
  proved require if outgoing is some(envelope) { @world.sent.has(envelope) }

  claim identical(@world, old @world)
  claim if not @down.has(:party(:initiator)) {
    not (old @down).has(:party(:initiator))
      and @timers.get(:initiator) == (old @timers).get(:initiator)
  }

  claim if (old self).has_timers() { @has_timers() }
  claim every party: Side {
    if (old self).is_served(party)
        or (outgoing is some(envelope) and is_help(@world, envelope, party)) {
      @is_served(party)
    }
  }

  envelope = outgoing else return
  if @about_to_crash.swap_remove(envelope.from) is not none {
    return @crash(envelope.from, envelope.message)
  }

  @record(:sent(envelope))
  @carry(envelope)
}

fn Simulation.carry(edit self, envelope: Envelope) {
  proved require @world.sent.has(envelope)

  edit link = @links.get_or_insert(Link { from: envelope.from, to: envelope.to }, LinkState {})
  link.latest = envelope
  if link.is_cut { return @record(:lost(envelope)) }

  // Every message adds to the trace first, so the trace's size puts them in the order they were
  // sent.
  flight = Flight { arrival: @now + link.delay, sequence: @trace.size, envelope }
  @in_flight.push(flight, arrives_first)
}

fn Simulation.disturb(edit self, link: Link, fault: Fault) {
  edit state = @links.get_or_insert(link, LinkState {})
  var repeated: Envelope? = none
  match fault {
    :delay(seconds) => state.delay = seconds
    :cut => state.is_cut = true
    :mend => state.is_cut = false
    :repeat => repeated = state.latest else fail Mistake.nothing_to_repeat(link)
  }

  @record(:link_changed(link, fault))
  if repeated is some(envelope) { @carry(envelope) }
}

fn Simulation.check_is_up(self, node: Node) {
  if @down.has(node) { fail Mistake.is_down(node) }
}

// A node has at most one crash to come, so a second is dropped.
fn Simulation.plan_crash(edit self, node: Node) {
  @check_is_up(node)
  if @about_to_crash.has(node) {
    @dropped_crashes.push(@actions_taken)
  } else {
    @about_to_crash[node] = @actions_taken
  }
}

// A node keeps what it has saved, which is all that the World has of it. It loses its timer, and
// any crash that was still to come.
fn Simulation.crash(edit self, node: Node, unsent: Message?) {
  @down.add(node)
  if @about_to_crash.swap_remove(node) is some(planned) { @dropped_crashes.push(planned) }
  if node is :party(side) { _ = @timers.swap_remove(side) }
  @record(:crashed(node, unsent))
}

fn Simulation.restart(edit self, node: Node) {
  if not @down.swap_remove(node) { fail Mistake.is_up(node) }
  if node is :party(side) { @reset_timer(side) }
  @record(:restarted(node))
}

// The party's timer runs on, unless it's an initiator that's now backing out.
fn Simulation.withdraw(edit self, side: Side) {
  if not @world.is_honest(side) { fail Mistake.is_cheating(side) }
  @check_is_up(:party(side))
  if @world.has_withdrawn(side) { fail Mistake.has_withdrawn(side) }
  @world.withdraw(side)
  if side == :initiator and @initiator_is_backing_out() { @reset_timer(side) }
  @record(:withdrew(side))
}

fn Simulation.cheat(edit self, side: Side) {
  if not @world.is_honest(side) { fail Mistake.is_cheating(side) }
  @world.corrupt(side)
  @reset_timer(side)
  @record(:began_cheating(side))
}

// Trying to forge a token is part of the story, and not a mistake in the script.
fn Simulation.send_by_hand(edit self, side: Side, to: Node, message: Message) {
  if @world.is_honest(side) { fail Mistake.is_honest(side) }
  @check_is_up(:party(side))
  envelope = @world.send_by_hand(side, to, message) catch forgery {
    return @record(:failed_to_forge(side, forgery.token))
  }

  @send(envelope)
}

fn Simulation.record(edit self, take event: Event) { @trace.push(Entry { time: @now, event }) }
