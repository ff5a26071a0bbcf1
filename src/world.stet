// A script's exchanges: two parties, the arbiter, and all that they've sent. There's no clock here.
// A party may time out at any moment, and a message may be delivered at any later step, any number
// of times or never. That covers every delay, loss and crash, since a node saves before it sends.
import ./arbiter { Arbiter, Refusal, is_request }
import ./party { Objection, Party, Settings, Stage }
import ./terms
import ./tokens { Deal, Envelope, Message, Node, Side, Token, binds }

// A cheater follows no rules, and keeps whatever it receives.
pub type Player = honest(Party) | cheater(received: Set<Token>)

pub type World {
  pub readonly settings: Settings,
  pub readonly initiator: Player,
  pub readonly responder: Player,
  pub readonly arbiter: Arbiter,
  pub readonly sent: Set<Envelope> = Set(),
  // Each token that has been delivered, with the node that it reached.
  pub readonly given: ProofOnly<SpecSet<(Node, Token)>> = proof_only(SpecSet<(Node, Token)>()),
}
  claim every side: Side {
    if @player(side) is :honest(party) { party.side == side and party.settings == @settings }
  }
  // Nothing that's sent or held is forged.
  claim every envelope in @sent { @is_genuine_message(envelope.message) }
  claim every side: Side {
    every token in @player(side).evidence() { @is_genuine(token) }
  }
  // The arbiter only cancels if the initiator asked, and only completes what both have promised.
  claim every _, ruling in @arbiter.rulings { @is_grounded(ruling) }
  // A node only holds, sends or rules on another's token once that has been delivered to it.
  claim every side: Side {
    every token in @player(side).evidence() { @came_by(:party(side), token) }
  }
  claim every envelope in @sent {
    terms.each_token(envelope.message, token => @may_send(envelope.from, token))
  }
  claim every _, ruling in @arbiter.rulings { @was_asked_for(ruling) }
  claim every method except [seat, deliver] { identical(@given, old @given) }
  // It takes a timeout or a cheater to send the arbiter anything.
  claim every envelope in @sent { envelope.from != :arbiter or envelope.to != :arbiter }
  claim every method except [seat, time_out, send_by_hand] {
    every envelope in @sent { envelope.to != :arbiter or (old @sent).has(envelope) }
  }
  claim every method except [seat] { @follows(old self) }
  claim every method except [seat, corrupt] {
    every side: Side { @is_honest(side) == (old self).is_honest(side) }
  }
  claim every method except [seat, corrupt, withdraw] {
    every side: Side { @has_withdrawn(side) == (old self).has_withdrawn(side) }
  }

// Nothing is undone: what was sent stays sent, what was held stays held, and terms don't change.
pub spec fn World.follows(self, earlier: World) -> Bool {
  @settings == earlier.settings
    and (every envelope in earlier.sent { @sent.has(envelope) })
    and (every exchange, ruling in earlier.arbiter.rulings {
      @arbiter.rulings.get(exchange) == ruling
    })
    and every side: Side {
      (every token in earlier.player(side).evidence() { @player(side).evidence().has(token) })
        and if @player(side) is :honest(party) {
          earlier.player(side) is :honest(before)
            and party.deal.text == before.deal.text
            and party.deal.exchange >= before.deal.exchange
            and party.honors_withdrawal(before)
        }
    }
}

// Whether the token's author has issued it. Cheaters and other exchanges may have issued anything.
pub spec fn World.is_genuine(self, token: Token) -> Bool {
  not @settings.covers(token.exchange()) or match token.author() {
    :party(side) => @holds(side, token)
    :arbiter => @arbiter.rulings.get(token.exchange()) == token
  }
}

pub spec fn World.is_grounded(self, ruling: Token) -> Bool {
  match ruling {
    :cancellation(exchange) => @is_genuine(:cancel_request(:initiator, exchange))
    :completion(deal) =>
      @is_genuine(:promise(:initiator, deal)) and @is_genuine(:promise(:responder, deal))
    else => false
  }
}

pub spec fn World.is_genuine_message(self, message: Message) -> Bool {
  terms.each_token(message, token => @is_genuine(token))
}

pub spec fn World.came_by(self, node: Node, token: Token) -> Bool {
  token.author() == node or @given.has((node, token))
}

pub spec fn World.may_send(self, node: Node, token: Token) -> Bool {
  @came_by(node, token)
    or (node is :party(side) and not @is_honest(side) and not @settings.covers(token.exchange()))
}

pub spec fn World.was_asked_for(self, ruling: Token) -> Bool {
  match ruling {
    :cancellation(exchange) => @given.has((:arbiter, :cancel_request(:initiator, exchange)))
    :completion(deal) => @given.has((:arbiter, :promise(:initiator, deal)))
      and @given.has((:arbiter, :promise(:responder, deal)))
    else => false
  }
}

spec fn with_delivery(given: SpecSet<(Node, Token)>, envelope: Envelope) -> SpecSet<(Node, Token)> {
  given.union(SpecSet.of(envelope.message.tokens().map(token => (envelope.to, token))))
}

// What a node did with a message.
pub type Effect = kept | ignored(Objection) | ruled | refused(Refusal)
pub data Delivery { effect: Effect, reply: Envelope? = none }

// A cheater tried to send this token without holding it.
pub data Forgery { token: Token }

// Each party has its own copy of the text, and they may differ.
pub fn World.new(
  initiator_text: Str,
  responder_text: Str,
  settings: Settings = Settings {},
) -> World {
  claim result.initiator is :honest(party) and party.deal.text.value == initiator_text
  claim result.responder is :honest(party) and party.deal.text.value == responder_text
  claim result.settings == settings
  claim every side: Side { not terms.has_withdrawn(result, side) }
  claim result.given.is_empty() and result.sent.is_empty()

  World {
    settings,
    initiator: :honest(Party.new(:initiator, initiator_text, settings)),
    responder: :honest(Party.new(:responder, responder_text, settings)),
    arbiter: Arbiter.new(),
  }
}

pub fn World.player(self, side: Side) -> read Player { @seat(side) }

// This is private, so that other modules can't swap a player for one who holds forgeries.
fn World.seat(self, side: Side) -> edit Player {
  if side == :initiator { @initiator } else { @responder }
}

pub fn World.is_honest(self, side: Side) -> Bool { @player(side) is :honest(_) }

// A cheater has no stage.
pub fn World.stage(self, side: Side) -> Stage? {
  if @player(side) is :honest(party) { party.stage() } else { none }
}

// Only an honest party counts as having withdrawn.
pub fn World.has_withdrawn(self, side: Side) -> Bool {
  @player(side) is :honest(party) and party.has_withdrawn
}

pub fn Player.evidence(self) -> read Set<Token> {
  match self {
    :honest(party) => party.evidence
    :cheater(received) => received
  }
}

// A cheater can sign anything in its own name. To assume the worst, it has also collected every
// token of every exchange that isn't the script's.
pub fn World.holds(self, side: Side, token: Token) -> Bool {
  match @player(side) {
    :honest(party) => party.evidence.has(token)
    :cheater(received) => received.has(token)
      or token.author() == :party(side)
      or not @settings.covers(token.exchange())
  }
}

// Whether this side could show a court a binding contract from one of the script's exchanges.
pub fn World.has_contract(self, side: Side, deal: Deal) -> Bool {
  @settings.covers(deal.exchange) and binds(deal, token => @holds(side, token))
}

pub fn World.start(edit self) -> Envelope? {
  if edit @initiator is :honest(party) { post(edit @sent, party.start()) } else { none }
}

pub fn World.withdraw(edit self, side: Side) {
  if edit @seat(side) is :honest(party) { party.withdraw() }
}

pub fn World.time_out(edit self, side: Side) -> Envelope? {
  // A withdrawn initiator goes straight to the arbiter, and asks to cancel unless it has signed.
  claim if side == :initiator
      and (old self).initiator is :honest(before)
      and before.has_withdrawn
      and before.stage().is_waiting {
    result is some(sent)
      and sent.to == :arbiter
      and (sent.message == :single(:cancel_request(side, before.deal.exchange)))
        != before.evidence.has(:signature(side, before.deal))
  }

  // A party that's waiting spends a resend, or else has a request that the arbiter will answer.
  claim if (old self).player(side) is :honest(before) and before.stage().is_waiting {
    result is some(sent)
      and @sent.has(sent)
      and sent.from == :party(side)
      and if before.resends_left > 0 {
        sent.to == :party(side.other())
          and @player(side) is :honest(party)
          and party.resends_left == before.resends_left - 1
      } else {
        sent.to == :arbiter and is_request(sent.message, before.deal.exchange)
      }
  }

  outgoing = if edit @seat(side) is :honest(party) { party.time_out() } else { none }
  post(edit @sent, outgoing)
}

pub fn World.deliver(edit self, envelope: Envelope) -> Delivery {
  require @sent.has(envelope)

  // Only the addressee is given anything, and only what's in the envelope.
  claim every node: Node {
    every token: Token {
      @given.has((node, token))
        == ((old @given).has((node, token))
          or (node == envelope.to and terms.carries(envelope.message, token)))
    }
  }

  // A party only changes by keeping a message that's addressed to it.
  claim every side: Side {
    (envelope.to == :party(side) and result.effect == :kept)
      or identical(@player(side), (old self).player(side))
  }

  claim if result.reply is some(reply) { @sent.has(reply) }

  // The arbiter answers a request with its ruling, and that ruling ends an honest party's wait.
  claim every exchange: Int {
    if envelope.to == :arbiter and is_request(envelope.message, exchange) {
      result.reply is some(reply)
        and @sent.has(reply)
        and reply.to == envelope.from
        and reply.message is :single(ruling)
        and @arbiter.rulings.get(exchange) == ruling
    }
  }

  claim if envelope.to is :party(side) { @is_settled_by(envelope.message, side, old self) }

  @given = proof_only(with_delivery(@given, envelope))
  match envelope.to {
    :party(side) => @hand_over(side, envelope)
    :arbiter => @consult(envelope)
  }
}

// If the message is the ruling on the exchange that an honest party had promised in, then that
// exchange is now settled for the party.
pub spec fn World.is_settled_by(self, message: Message, side: Side, earlier: World) -> Bool {
  if earlier.player(side) is :honest(before)
      and before.stage() != :idle
      and message is :single(ruling)
      and @arbiter.rulings.get(before.deal.exchange) == ruling {
    terms.is_settled(self, side, before.deal)
  }
}

spec fn World.has_reached(self, node: Node, message: Message) -> Bool {
  terms.each_token(message, token => @given.has((node, token)))
}

fn World.hand_over(edit self, side: Side, envelope: Envelope) -> Delivery {
  proved require @sent.has(envelope) and @has_reached(:party(side), envelope.message)

  claim @is_settled_by(envelope.message, side, old self)

  prove @is_genuine_message(envelope.message)
  prove if @player(side) is :honest(party)
      and @arbiter.rulings.get(party.deal.exchange) is some(ruling) {
    @is_grounded(ruling)
      and (ruling == :cancellation(party.deal.exchange) or ruling == :completion(party.deal))
  }

  delivery = @seat(side).receive(envelope.message)
  prove every token in @initiator.evidence() {
    (old self).is_genuine(token) or token.author() == :party(:initiator)
  }

  prove every token in @responder.evidence() {
    (old self).is_genuine(token) or token.author() == :party(:responder)
  }

  _ = post(edit @sent, delivery.reply)
  delivery
}

fn World.consult(edit self, request: Envelope) -> Delivery {
  proved require @sent.has(request)
    and request.to == :arbiter
    and @has_reached(:arbiter, request.message)

  match @arbiter.answer(request.message) {
    :ruling(ruling) => {
      reply = Envelope { from: :arbiter, to: request.from, message: :single(ruling) }
      @sent.add(reply)
      Delivery { effect: :ruled, reply }
    }
    :refused(refusal) => Delivery { effect: :refused(refusal) }
  }
}

// From now on, this side does only what `send_by_hand` tells it to.
pub fn World.corrupt(edit self, side: Side) { @seat(side) = :cheater(@player(side).evidence()) }

pub fn World.send_by_hand(edit self, side: Side, to: Node, message: Message) -> Envelope {
  require not @is_honest(side)

  // A cheater can send whatever it holds, so the guarantees don't rest on a tame one.
  claim succeeds == terms.each_token(message, token => terms.can_show(old self, side, token))

  for token in message.tokens() {
    if not @holds(side, token) { fail Forgery { token } }
  }

  envelope = Envelope { from: :party(side), to, message }
  @sent.add(envelope)
  envelope
}

fn Player.receive(edit self, message: Message) -> Delivery {
  claim every token in (old self).evidence() { @evidence().has(token) }
  claim every token in @evidence() {
    (old self).evidence().has(token)
      or terms.carries(message, token)
      or (self is :honest(party) and token.author() == :party(party.side))
  }

  match edit self {
    :honest(party) => match party.receive(message) {
      :kept(reply) => Delivery { effect: :kept, reply }
      :ignored(objection) => Delivery { effect: :ignored(objection) }
    }
    :cheater(received) => {
      received.extend(message.tokens())
      Delivery { effect: :kept }
    }
  }
}

fn post(edit sent: Set<Envelope>, take outgoing: Envelope?) -> Envelope? {
  if outgoing is some(envelope) { sent.add(envelope) }
  outgoing
}
