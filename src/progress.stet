// Willing parties get their contract without the arbiter, in whichever exchange their messages get
// through. Nothing here is called by the command.
part of guarantees

// If they agree on the text and four messages arrive in time, both hold the contract. So the
// guarantees aren't met by never signing anything.
pub fn works_without_arbiter(text: Text, settings: Settings) -> Bool {
  claim result

  var world = World.new(text, text, settings)
  deal = Deal.new(1, text)
  first = world.start() else return false
  prove first.to == :party(:responder) and first.message == :single(:promise(:initiator, deal))
  prove stands(world, :initiator, deal, :offered) and stands(world, :responder, deal, :idle)
  second = world.deliver(first).reply else return false
  first.to != :arbiter and both_sign(edit world, second, deal)
}

// The same goes for every later exchange, from when the initiator is told that the one before is
// off. Neither may have withdrawn, and the responder mustn't be waiting in an exchange that's
// earlier still.
pub fn works_again_without_arbiter(edit world: World, ruling: Envelope, deal: Deal) -> Bool {
  proved require is_own(world, deal.exchange) and is_waiting(world, :initiator)
  proved require player(world, :initiator) is :honest(alice)
    and player(world, :responder) is :honest(bob)
    and not (alice.has_withdrawn or bob.has_withdrawn)
    and alice.deal.exchange + 1 == deal.exchange
    and alice.deal.text == deal.text
    and bob.deal.text == deal.text
    and (bob.deal == alice.deal or not is_waiting(world, :responder))
    and world.sent.has(ruling)
    and ruling.to == :party(:initiator)
    and ruling.message == :single(:cancellation(alice.deal.exchange))

  claim result

  proof lemma_responder_is_free(world)
  offer = make_offer(edit world, ruling, deal) else return false
  answer = take_offer(edit world, offer, deal) else return false
  offer.to != :arbiter and both_sign(edit world, answer, deal)
}

// Whether the responder is honest, and could take an offer of this deal.
spec fn is_open_to(world: World, deal: Deal) -> Bool {
  player(world, :responder) is :honest(bob)
    and bob.deal.text == deal.text
    and not bob.has_withdrawn
    and bob.deal.exchange < deal.exchange
    and bob.stage() != :bound
    and (bob.deal.exchange + 1 == deal.exchange or not bob.stage().is_waiting)
}

spec fn is_offer(message: Message, deal: Deal) -> Bool {
  message is :pair(promise, :cancellation(canceled))
    and promise == :promise(:initiator, deal)
    and canceled + 1 == deal.exchange
}

// This function and those like it each deliver one message, and say what comes of that.
fn make_offer(edit world: World, ruling: Envelope, deal: Deal) -> Envelope? {
  proved require is_own(world, deal.exchange)
    and player(world, :initiator) is :honest(alice)
    and not alice.has_withdrawn
    and alice.stage().is_waiting
    and alice.deal.exchange + 1 == deal.exchange
    and alice.deal.text == deal.text
    and world.sent.has(ruling)
    and ruling.to == :party(:initiator)
    and ruling.message == :single(:cancellation(alice.deal.exchange))

  claim identical(world.responder, (old world).responder)
  claim stands(world, :initiator, deal, :offered)
  claim result is some(offer)
    and world.sent.has(offer)
    and offer.to == :party(:responder)
    and is_offer(offer.message, deal)

  world.deliver(ruling).reply
}

fn take_offer(edit world: World, offer: Envelope, deal: Deal) -> Envelope? {
  proved require is_own(world, deal.exchange) and is_open_to(world, deal)
  proved require world.sent.has(offer)
    and offer.to == :party(:responder)
    and is_offer(offer.message, deal)

  claim identical(world.initiator, (old world).initiator)
  claim stands(world, :responder, deal, :committed)
  claim result is some(answer)
    and is_on_its_way(world, answer, :initiator, :promise(:responder, deal))

  delivery = world.deliver(offer)
  prove delivery.effect == :kept  // The rest follows from what `Party.receive` claims.
  delivery.reply
}

// Delivers the last three messages. Returns whether they bind both, and none was to the arbiter.
fn both_sign(edit world: World, second: Envelope, deal: Deal) -> Bool {
  proved require stands(world, :initiator, deal, :offered)
    and stands(world, :responder, deal, :committed)
  proved require is_on_its_way(world, second, :initiator, :promise(:responder, deal))

  claim result

  third = sign_first(edit world, second, deal) else return false
  fourth = sign_back(edit world, third, deal) else return false
  take_last(edit world, fourth, deal) is none
    and [second, third, fourth].all(envelope => envelope.to != :arbiter)
    and world.has_contract(:initiator, deal)
    and world.has_contract(:responder, deal)
}

fn sign_first(edit world: World, second: Envelope, deal: Deal) -> Envelope? {
  proved require stands(world, :initiator, deal, :offered)
  proved require is_on_its_way(world, second, :initiator, :promise(:responder, deal))

  claim identical(world.responder, (old world).responder)
  claim stands(world, :initiator, deal, :committed)
  claim result is some(third)
    and is_on_its_way(world, third, :responder, :signature(:initiator, deal))

  world.deliver(second).reply
}

fn sign_back(edit world: World, third: Envelope, deal: Deal) -> Envelope? {
  proved require stands(world, :responder, deal, :committed)
  proved require is_on_its_way(world, third, :responder, :signature(:initiator, deal))

  claim identical(world.initiator, (old world).initiator)
  claim stands(world, :responder, deal, :bound)
  claim result is some(fourth)
    and is_on_its_way(world, fourth, :initiator, :signature(:responder, deal))

  world.deliver(third).reply
}

fn take_last(edit world: World, fourth: Envelope, deal: Deal) -> Envelope? {
  proved require stands(world, :initiator, deal, :committed)
  proved require is_on_its_way(world, fourth, :initiator, :signature(:responder, deal))

  claim identical(world.responder, (old world).responder)
  claim stands(world, :initiator, deal, :bound)
  claim result is none

  world.deliver(fourth).reply
}

spec fn stands(world: World, side: Side, deal: Deal, stage: Stage) -> Bool {
  player(world, side) is :honest(party)
    and not party.has_withdrawn
    and party.deal == deal
    and party.stage() == stage
}

spec fn is_on_its_way(world: World, envelope: Envelope, to: Side, token: Token) -> Bool {
  world.sent.has(envelope) and envelope.to == :party(to) and envelope.message == :single(token)
}
