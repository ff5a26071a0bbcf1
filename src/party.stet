// The rules that an honest party follows. When nothing goes wrong, there are four messages:
//
//   1. The initiator promises.
//   2. The responder promises.
//   3. The initiator signs.
//   4. The responder signs.
//
// A party that has waited too long resends its latest message, and when it has no resends left it
// turns to the arbiter. If that cancels the exchange and attempts remain, the initiator opens the
// next with an offer: its new promise, and the cancellation to show that the last one is off.
//
// A party that has withdrawn makes no new promise, but still answers for one that it has made.
import ./replies
import ./terms
import ./tokens { Deal, Envelope, Message, Side, Token, binds, first_exchange }

pub const max_resends = 100
pub const max_attempts = 100

type Resends = Int where 0 <= it <= max_resends
type Attempts = Int where 1 <= it <= max_attempts

// How hard the parties try before they give up.
pub data Settings {
  resends: Resends = 0,    // for each message to the other party
  attempts: Attempts = 1,  // Each has its own exchange.
}

// Whether this is one of the exchanges that the parties may use.
pub fn Settings.covers(self, exchange: Int) -> Bool { first_exchange <= exchange <= @attempts }

fn Settings.has_next(self, exchange: Int) -> Bool { first_exchange <= exchange < @attempts }

// A party saves all of this, and its stage follows from the evidence, so a crash loses nothing. It
// has to save a token, or spend a resend, before it sends the message.
pub type Party {
  pub readonly side: Side,
  pub readonly deal: Deal,  // in its current exchange
  pub readonly settings: Settings,
  pub readonly evidence: Set<Token> = Set(),
  pub readonly resends_left: Resends = 0,  // for its latest message to the other party
  pub readonly has_withdrawn: Bool = false,
}
  claim @settings.covers(@deal.exchange)
  // It only holds tokens over its own text, and of its current exchange or an earlier one.
  claim every token in @evidence { is_about(token, @deal) }
  claim every token in @evidence {
    if token.exchange() < @deal.exchange { is_void(token, @side, @evidence) }
  }
  // Every later exchange begins with an offer.
  claim if @deal.exchange > first_exchange {
    @evidence.has(:promise(@side, @deal)) and @evidence.has(:cancellation(@deal.exchange - 1))
  }
  claim is_in_order(@side, @deal, @evidence)
  // It only asks to cancel once its resends are spent.
  claim if @evidence.has(:cancel_request(@side, @deal.exchange)) { @resends_left == 0 }
  // It never loses a token, changes its terms or goes back to an earlier exchange.
  claim every method {
    @side == old @side
      and @deal.text == (old @deal).text
      and @deal.exchange >= (old @deal).exchange
      and @settings == old @settings
      and every token in old @evidence { @evidence.has(token) }
  }
  claim every method except [withdraw] { @has_withdrawn == old @has_withdrawn }
  claim every method { @honors_withdrawal(old self) }
  claim if @has_withdrawn and @side == :initiator { @resends_left == 0 }

// A party that had withdrawn still has, and has neither made nor taken a promise since.
pub spec fn Party.honors_withdrawal(self, earlier: Party) -> Bool {
  if earlier.has_withdrawn {
    @has_withdrawn
      and every token in @evidence { token is not :promise(_, _) or earlier.evidence.has(token) }
  }
}

pub spec fn is_about(token: Token, deal: Deal) -> Bool {
  first_exchange <= token.exchange() <= deal.exchange
    and if token.deal() is some(named) { named.text == deal.text }
}

// Why a token of an exchange that a party has left can't be used against it.
pub spec fn is_void(token: Token, side: Side, evidence: Set<Token>) -> Bool {
  is_canceled = evidence.has(:cancellation(token.exchange()))
  match token {
    :promise(author, _) => author != side or is_canceled
    // That would take a cancellation that the initiator never asked for, which a World rules out.
    :signature(author, deal) => author != side
      or (side == :initiator
        and is_canceled
        and not evidence.has(:cancel_request(side, deal.exchange)))
    else => true
  }
}

// Which tokens of its current exchange an honest party can hold together.
pub spec fn is_in_order(side: Side, deal: Deal, evidence: Set<Token>) -> Bool {
  has_promised = evidence.has(:promise(side, deal))
  has_other_promise = evidence.has(:promise(side.other(), deal))
  has_signed = evidence.has(:signature(side, deal))
  has_asked_to_cancel = evidence.has(:cancel_request(side, deal.exchange))

  (if has_signed { has_promised and has_other_promise })
    and (if evidence.has(:signature(side.other(), deal)) { has_signed })
    and (if evidence.has(:cancellation(deal.exchange)) {
      has_promised and not binds(deal, token => evidence.has(token))
    })
    and match side {
      // It signs as soon as it has both promises, and never both signs and asks to cancel.
      :initiator => has_signed == has_other_promise
        and if has_asked_to_cancel { has_promised and not has_other_promise }
      // It never asks to cancel, and only signs once that gives it the contract.
      :responder => not has_asked_to_cancel
        and has_promised == has_other_promise
        and if has_signed { evidence.has(:signature(:initiator, deal)) }
    }
}

pub table Stage | is_waiting: Bool {
  idle          | false  // It hasn't promised, so it has nothing at stake.
  offered       | true   // The initiator has promised, and has had no answer.
  canceling     | true   // The initiator has asked to cancel.
  committed     | true   // It holds both promises. The initiator has signed.
  bound         | false
  canceled      | false
}

pub type Objection = other_exchange | other_text | unexpected | unwanted
pub type Reaction = kept(reply: Envelope?) | ignored(Objection)

pub fn Party.new(side: Side, text: Str, settings: Settings = Settings {}) -> Party {
  Party { side, deal: Deal.new(first_exchange, text), settings }
}

pub fn Party.stage(self) -> Stage {
  if binds(@deal, token => @evidence.has(token)) { return :bound }
  if @evidence.has(:cancellation(@deal.exchange)) { return :canceled }
  if @evidence.has(:cancel_request(@side, @deal.exchange)) { return :canceling }
  if not @evidence.has(:promise(@side, @deal)) { return :idle }
  if @evidence.has(:promise(@side.other(), @deal)) { :committed } else { :offered }
}

// The initiator opens the exchange, unless it already has, or has withdrawn.
pub fn Party.start(edit self) -> Envelope? {
  claim if result is some(sent) { sent.to != :arbiter and not @has_withdrawn }

  if @may_start() { @say(:promise(@side, @deal), heard: none) } else { none }
}

fn Party.may_start(self) -> Bool {
  @side == :initiator and @stage() == :idle and not @has_withdrawn
}

// An initiator gives up its resends, so its next timeout goes to the arbiter. If it has signed,
// that still has to be a request to complete, since the responder may already hold the contract.
pub fn Party.withdraw(edit self) {
  @has_withdrawn = true
  if @side == :initiator { @resends_left = 0 }
}

pub fn Party.receive(edit self, message: Message) -> Reaction {
  // No message makes it call the arbiter. Only a timeout does.
  claim if result is :kept(some(reply)) { reply.to != :arbiter }

  // It only sends what it has saved, and saves nothing of another's that wasn't in the message.
  claim if result is :kept(some(reply)) {
    reply.from == :party(@side) and terms.each_token(reply.message, token => @evidence.has(token))
  }

  claim every token in @evidence {
    (old @evidence).has(token) or token.author() == :party(@side) or terms.carries(message, token)
  }

  claim if result is :ignored(_) { identical(self, old self) }

  // A withdrawn initiator answers nothing.
  claim if @side == :initiator and @has_withdrawn { result is not :kept(some(_)) }

  // It takes any ruling that it's waiting for.
  claim if (old self).stage().is_waiting
      and message is :single(ruling)
      and (ruling == :cancellation((old @deal).exchange) or ruling == :completion(old @deal)) {
    @evidence.has(ruling)
  }

  // The claims above keep a party safe. This one only serves progress.stet.
  claim replies.moves_on(old self, self, message, result)

  if @resends_left > 0 and @is_reminder(message) { return :kept(@resend()) }
  if @objection_to(message) is some(objection) { return :ignored(objection) }
  if @reply_to(message) is some(reply) { return :kept(@say(reply, heard: message)) }
  @evidence.extend(message.tokens())
  :kept(none)
}

// Saves the party's next token, with the message that it answers, refills the resends and returns
// what to send. That's one step, since no party may be left holding just half of it.
fn Party.say(edit self, own: Token, heard: Message?) -> Envelope {
  proved require if heard is some(message) {
    @objection_to(message) is none and @reply_to(message) == own
  } else {
    @may_start() and own == :promise(@side, @deal)
  }

  if heard is some(message) { @evidence.extend(message.tokens()) }
  @deal.exchange = own.exchange()  // Making an offer, or taking one, moves it to a later exchange.
  @evidence.add(own)
  @resends_left = @settings.resends
  @latest_message()
}

// Resends, or else turns to the arbiter. Asking again does no harm, so this can be called until
// there's a ruling.
pub fn Party.time_out(edit self) -> Envelope? {
  match @stage() {
    :offered | :committed if @resends_left > 0 => @resend()
    :offered | :canceling => {
      request = Token.cancel_request(@side, @deal.exchange)
      @evidence.add(request)
      @to_arbiter(:single(request))
    }
    :committed => @to_arbiter(:pair(:promise(:initiator, @deal), :promise(:responder, @deal)))
    :idle | :bound | :canceled => none
  }
}

// Why the party would ignore a message, or none if it would keep it.
fn Party.objection_to(self, message: Message) -> Objection? {
  match message {
    :single(token) => @objection_to_token(token)
    :pair(:promise(:initiator, offered), :cancellation(canceled))
      if @side == :responder
        and @settings.has_next(canceled)
        and offered.exchange == canceled + 1 => @objection_to_offer(offered, canceled)
    :pair(_, _) => :unexpected
  }
}

fn Party.objection_to_token(self, token: Token) -> Objection? {
  if token.exchange() != @deal.exchange { return :other_exchange }
  if token.deal() is some(deal) and deal != @deal { return :other_text }
  if not @awaits(token) { return :unexpected }
  if @has_withdrawn and token is :promise(_, _) { :unwanted } else { none }
}

// A responder only leaves an exchange that can't bind it any more, so it's never bound twice.
fn Party.objection_to_offer(self, offered: Deal, canceled: Int) -> Objection? {
  if offered.text != @deal.text { return :other_text }
  stage = @stage()
  may_leave = if stage.is_waiting { canceled == @deal.exchange } else { stage != :bound }
  if offered.exchange <= @deal.exchange or not may_leave { return :unexpected }
  if @has_withdrawn { :unwanted } else { none }
}

// An initiator that's canceling mustn't take a late promise. It would sign in reply, and the
// arbiter might then refuse it the contract that the responder has.
fn Party.awaits(self, token: Token) -> Bool {
  stage = @stage()
  match token {
    :promise(:initiator, _) => @side == :responder and stage == :idle
    :promise(:responder, _) => @side == :initiator and stage == :offered
    :signature(signer, _) => signer != @side and stage == :committed
    :cancellation(_) | :completion(_) => stage.is_waiting
    :cancel_request(_, _) => false
  }
}

// A responder that has signed never times out. A repeat of the initiator's signature is its only
// sign that its own may have been lost.
fn Party.is_reminder(self, message: Message) -> Bool {
  @side == :responder
    and message is :single(:signature(:initiator, deal))
    and deal == @deal
    and @evidence.has(:signature(:responder, @deal))
}

// The token that the party writes in answer to a message that it keeps.
fn Party.reply_to(self, message: Message) -> Token? {
  match message {
    :single(:promise(:initiator, _)) => :promise(:responder, @deal)
    :single(:promise(:responder, _)) => :signature(:initiator, @deal)
    :single(:signature(:initiator, _)) => :signature(:responder, @deal)
    // An offer is born here. `latest_message` sends this promise together with the cancellation.
    :single(:cancellation(canceled)) if @may_offer_after(canceled) => @promise_in(canceled + 1)
    // The responder takes that offer.
    :pair(:promise(_, offered), _) => @promise_in(offered.exchange)
    else => none
  }
}

fn Party.may_offer_after(self, canceled: Int) -> Bool {
  @side == :initiator and @settings.has_next(canceled) and not @has_withdrawn
}

fn Party.promise_in(self, exchange: Int) -> Token { :promise(@side, Deal { ..@deal, exchange }) }

fn Party.resend(edit self) -> Envelope {
  @resends_left -= 1
  @latest_message()
}

// The last thing that a party has said to the other. It must have promised.
fn Party.latest_message(self) -> Envelope {
  promise = Token.promise(@side, @deal)
  signature = Token.signature(@side, @deal)
  message: Message = if @evidence.has(signature) {
    :single(signature)
  } else if @side == :initiator and @deal.exchange > first_exchange {
    :pair(promise, :cancellation(@deal.exchange - 1))
  } else {
    :single(promise)
  }

  Envelope { from: :party(@side), to: :party(@side.other()), message }
}

fn Party.to_arbiter(self, take message: Message) -> Envelope {
  Envelope { from: :party(@side), to: :arbiter, message }
}
