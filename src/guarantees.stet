// What the protocol promises its users. Each claim is about any World at all, so it holds after
// every sequence of delays, losses, crashes and lies. Nothing here is called by the command.
//
// Each `pub` proof or function is a promise to users. A name that begins with `lemma_` is only a
// step in their proofs, and those are in lemmas.stet.
part lemmas, progress

import ./arbiter { is_request }
import ./party { Settings, Stage, is_about }
import ./terms {
  can_show, carries, has_contract, has_promised, has_withdrawn, is_concluded, is_entitled,
  is_honest, is_own, is_settled, is_waiting, player,
}
import ./tokens { Deal, Envelope, Message, Node, Side, Token }
import ./world { World }

pub proof fn never_canceled_and_completed(world: World, one: Side, other: Side, deal: Deal) {
  require is_own(world, deal.exchange)

  claim not (can_show(world, one, :cancellation(deal.exchange))
    and can_show(world, other, :completion(deal)))
}

// Nor are both ever sent, even in messages that are lost.
pub proof fn never_sends_both_rulings(world: World, one: Envelope, other: Envelope, deal: Deal) {
  require is_own(world, deal.exchange) and world.sent.has(one) and world.sent.has(other)

  claim not (carries(one.message, :cancellation(deal.exchange))
    and carries(other.message, :completion(deal)))
}

// If anyone holds a contract, or the arbiter has completed one, an honest party has promised that
// very text in its current exchange.
pub proof fn bound_only_as_promised(world: World, honest: Side, deal: Deal) {
  require is_concluded(world, deal)

  claim if player(world, honest) is :honest(party) {
    party.deal == deal and party.evidence.has(:promise(honest, deal))
  }

  // Whoever holds the contract, the honest side signed it or the arbiter completed it.
  if has_contract(world, :initiator, deal) {
    lemma_contract_needs_exposure(world, honest, :initiator, deal)
  }

  if has_contract(world, :responder, deal) {
    lemma_contract_needs_exposure(world, honest, :responder, deal)
  }

  lemma_only_current_deal_is_exposed(world, honest, deal)
}

// An exchange never yields a contract once an honest party has been told that it's off. It keeps
// the cancellation, so this holds from then on.
pub proof fn safe_to_walk_away(world: World, honest: Side, holder: Side, deal: Deal) {
  require is_honest(world, honest) and can_show(world, honest, :cancellation(deal.exchange))

  claim not has_contract(world, holder, deal)

  if has_contract(world, holder, deal) { bound_only_as_promised(world, honest, deal) }
}

// Nobody shows or sends another's token without having been given it. That it was sent to someone
// else, or is still on its way, isn't enough.
pub proof fn only_uses_what_it_was_given(
  world: World,
  side: Side,
  envelope: Envelope,
  token: Token,
) {
  claim if can_show(world, side, token) { is_entitled(world, :party(side), token) }
  claim if world.sent.has(envelope) and carries(envelope.message, token) {
    is_entitled(world, envelope.from, token)
  }
}

pub proof fn contracts_last(earlier: World, world: World, holder: Side, deal: Deal) {
  require world.follows(earlier) and has_contract(earlier, holder, deal)

  claim has_contract(world, holder, deal)
}

// An honest party is never bound twice. Contracts and rulings last, so this covers a whole run.
pub proof fn never_bound_twice(world: World, honest: Side, one: Deal, other: Deal) {
  require is_honest(world, honest) and is_concluded(world, one) and is_concluded(world, other)

  claim one == other

  bound_only_as_promised(world, honest, one)
  bound_only_as_promised(world, honest, other)
}

// A party that has withdrawn, and stays honest, makes no new promise. Nor does anyone come to hold
// or send one in its name.
pub proof fn never_promises_again(
  earlier: World,
  world: World,
  honest: Side,
  deal: Deal,
  envelope: Envelope,
) {
  require world.follows(earlier) and has_withdrawn(earlier, honest) and is_honest(world, honest)

  claim has_withdrawn(world, honest)
  claim if has_promised(world, honest, deal) { has_promised(earlier, honest, deal) }
  claim if is_own(world, deal.exchange) and not has_promised(earlier, honest, deal) {
    not can_show(world, honest.other(), :promise(honest, deal))
      and not (world.sent.has(envelope) and carries(envelope.message, :promise(honest, deal)))
  }
}

// Once a withdrawn party isn't waiting, it can sell to someone else: there's never a contract but
// one that it already holds.
pub proof fn walks_away_for_good(earlier: World, world: World, honest: Side, deal: Deal) {
  require world.follows(earlier) and has_withdrawn(earlier, honest) and is_honest(world, honest)
  require not is_waiting(earlier, honest) and is_concluded(world, deal)

  claim has_contract(earlier, honest, deal)

  bound_only_as_promised(world, honest, deal)
  prove has_promised(earlier, honest, deal)
  prove is_settled(earlier, honest, deal)
  prove not can_show(world, honest, :cancellation(deal.exchange)) by {
    if can_show(world, honest, :cancellation(deal.exchange)) {
      safe_to_walk_away(world, honest, :initiator, deal)
      safe_to_walk_away(world, honest, :responder, deal)
    }
  }
}

// An honest party never stops waiting without a contract that someone else holds.
pub proof fn never_left_behind(world: World, honest: Side, holder: Side, deal: Deal) {
  require is_honest(world, honest) and has_contract(world, holder, deal)

  claim is_waiting(world, honest) or has_contract(world, honest, deal)

  bound_only_as_promised(world, honest, deal)
  if can_show(world, honest, :cancellation(deal.exchange)) {
    safe_to_walk_away(world, honest, holder, deal)
  }
}

// If this side is honest, nobody holds a contract on any other text.
pub spec fn is_only_bound_to(world: World, side: Side, text: Str) -> Bool {
  if is_honest(world, side) {
    every holder: Side {
      every deal: Deal {
        if has_contract(world, holder, deal) { deal.text.value == text }
      }
    }
  }
}

// If this side is honest, it isn't waiting, and it has every contract that anyone has.
pub spec fn ends_well(world: World, side: Side) -> Bool {
  if is_honest(world, side) {
    not is_waiting(world, side) and every holder: Side {
      every deal: Deal {
        if has_contract(world, holder, deal) { has_contract(world, side, deal) }
      }
    }
  }
}

pub proof fn outcome_is_fair(world: World, side: Side) {
  claim if player(world, side) is :honest(party) {
    is_only_bound_to(world, side, party.deal.text.value)
  }

  claim if not is_waiting(world, side) { ends_well(world, side) }

  prove every holder: Side {
    every deal: Deal {
      if player(world, side) is :honest(party) and has_contract(world, holder, deal) {
        party.deal == deal and (is_waiting(world, side) or has_contract(world, side, deal))
      }
    }
  } by {
    bound_only_as_promised(world, side, deal)
    never_left_behind(world, side, holder, deal)
  }
}

// If anyone holds a contract, an honest party that reaches the arbiter holds it too.
pub fn is_fair(
  edit world: World,
  honest: Side,
  holder: Side,
  deal: Deal,
  on_the_way: [Step],
  on_the_way_back: [Step],
) {
  proved require is_honest(world, honest) and has_contract(world, holder, deal)

  claim has_contract(world, honest, deal)

  proof bound_only_as_promised(world, honest, deal)
  reach_arbiter(edit world, honest, deal, on_the_way, on_the_way_back)
  proof contracts_last(old world, world, holder, deal)
  prove if can_show(world, honest, :cancellation(deal.exchange)) {
    not has_contract(world, holder, deal)
  } by {
    safe_to_walk_away(world, honest, holder, deal)
  }
}

// An honest party that has promised, and reaches the arbiter, gets a contract or a cancellation.
pub fn is_timely(
  edit world: World,
  honest: Side,
  deal: Deal,
  on_the_way: [Step],
  on_the_way_back: [Step],
) {
  proved require has_promised(world, honest, deal)

  claim is_honest(world, honest) and is_settled(world, honest, deal)

  reach_arbiter(edit world, honest, deal, on_the_way, on_the_way_back)
}

// What it means to reach the arbiter: one request gets there, and its answer gets back. Anything at
// all may happen while each is on its way.
fn reach_arbiter(
  edit world: World,
  honest: Side,
  deal: Deal,
  on_the_way: [Step],
  on_the_way_back: [Step],
) {
  proved require has_promised(world, honest, deal)

  claim is_later(world, old world, honest)
  claim is_settled(world, honest, deal)

  answer = ask(edit world, honest, deal, on_the_way) else return
  spec answered = world
  interfere(edit world, honest, on_the_way_back)
  proof lemma_later_still(old world, answered, world, honest)
  proof lemma_keeps_its_standing(old world, world, honest, deal)
  proof lemma_keeps_its_standing(answered, world, honest, deal)
  spec arriving = world
  _ = world.deliver(answer)
  proof lemma_keeps_its_standing(arriving, world, honest, deal)
}

// Returns the arbiter's answer, or none if the party had nothing left to ask.
fn ask(edit world: World, honest: Side, deal: Deal, on_the_way: [Step]) -> Envelope? {
  proved require has_promised(world, honest, deal)

  claim is_later(world, old world, honest)
  claim if result is some(answer) { world.sent.has(answer) }
  claim is_settled(world, honest, deal)
    or (result is some(answer)
      and answer.to == :party(honest)
      and answer.message is :single(ruling)
      and world.arbiter.rulings.get(deal.exchange) == ruling)

  request = try run_out_of_patience(edit world, honest, deal)
  interfere(edit world, honest, on_the_way)
  spec arriving = world
  answer = world.deliver(request).reply
  proof lemma_later_still(old world, arriving, world, honest)
  answer
}

// Times out until the party's resends are spent, and returns its request to the arbiter.
fn run_out_of_patience(edit world: World, honest: Side, deal: Deal) -> Envelope? {
  proved require has_promised(world, honest, deal)

  claim terminates
  claim is_later(world, old world, honest)
  claim if result is some(request) {
    world.sent.has(request)
      and request.from == :party(honest)
      and request.to == :arbiter
      and is_request(request.message, deal.exchange)
  } else {
    is_settled(world, honest, deal)
  }

  loop {
    invariant has_promised(world, honest, deal)
    decreases resends_left(world, honest)

    proof lemma_keeps_its_standing(old world, world, honest, deal)
    :honest(party) = world.player(honest) else return none
    if party.deal != deal { return none }
    spec before = world
    sent = try world.time_out(honest)
    proof lemma_later_still(old world, before, world, honest)
    if sent.to == :arbiter { return sent }
  }
}

spec fn resends_left(world: World, side: Side) -> Int {
  if player(world, side) is :honest(party) { party.resends_left } else { 0 }
}

// Anything that can happen in a world.
pub type Step =
  | start
  | time_out(Side)
  | deliver(Envelope)
  | withdraw(Side)
  | corrupt(Side)
  | send_by_hand(Side, Node, Message)

// Takes those of the steps that are possible, and that leave `honest` honest.
fn interfere(edit world: World, honest: Side, steps: [Step]) {
  claim is_later(world, old world, honest)

  for step in steps {
    invariant is_later(world, old world, honest)

    spec before = world
    match step {
      :start => _ = world.start()
      :time_out(side) => _ = world.time_out(side)
      :deliver(envelope) => if world.sent.has(envelope) { _ = world.deliver(envelope) }
      :withdraw(side) => world.withdraw(side)
      :corrupt(side) => if side != honest { world.corrupt(side) }
      :send_by_hand(side, to, message) => if not world.is_honest(side) {
        _ = world.send_by_hand(side, to, message) catch _ {}
      }
    }

    // Taking one step at a time keeps the proof quick.
    prove is_later(world, before, honest)
    proof lemma_later_still(old world, before, world, honest)
  }
}

// Whether `world` is a later state of `earlier`, and `honest` hasn't started to cheat in between.
spec fn is_later(world: World, earlier: World, honest: Side) -> Bool {
  opaque
  world.follows(earlier) and world.is_honest(honest) == earlier.is_honest(honest)
}
