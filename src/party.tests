import ./samples { bargain, bargain_text, bicycle, bicycle_text, other_bicycle }

// Returns the message that the party sends in reply to a token that it has to keep.
fn Party.reply(edit self, token: Token) -> Message? {
  :kept(reply) = @receive(:single(token)) else panic("the token was ignored")
  reply?.message
}

fn offered(settings: Settings = Settings {}) -> Party {
  var initiator = Party.new(:initiator, bicycle_text, settings)
  _ = initiator.start()
  initiator
}

fn committed(side: Side, settings: Settings = Settings {}) -> Party {
  var party = if side == :initiator {
    offered(settings)
  } else {
    Party.new(:responder, bicycle_text, settings)
  }

  _ = party.reply(:promise(side.other(), bicycle()))
  party
}

test "the parties swap promises, and then signatures" {
  var initiator = Party.new(:initiator, bicycle_text)
  var responder = Party.new(:responder, bicycle_text)
  expect responder.start() is none
  expect initiator.start()?.message == :single(:promise(:initiator, bicycle()))
  expect initiator.start() is none
  expect responder.reply(:promise(:initiator, bicycle()))
    == :single(:promise(:responder, bicycle()))
  expect initiator.reply(:promise(:responder, bicycle()))
    == :single(:signature(:initiator, bicycle()))
  expect responder.reply(:signature(:initiator, bicycle()))
    == :single(:signature(:responder, bicycle()))
  expect initiator.reply(:signature(:responder, bicycle())) is none
  expect initiator.stage() == :bound and responder.stage() == :bound
  expect initiator.time_out() is none and responder.time_out() is none
}

test "an initiator that gets no promise asks to cancel, and never signs after that" {
  var initiator = offered()
  for _ in 0..2 {
    expect initiator.time_out() == Envelope {
      from: :party(:initiator),
      to: :arbiter,
      message: :single(:cancel_request(:initiator, 1)),
    }

    expect initiator.receive(:single(:promise(:responder, bicycle()))) == :ignored(:unexpected)
  }
}

test "an initiator that asked to cancel accepts either ruling" {
  var initiator = offered()
  _ = initiator.time_out()
  (ruling, stage) = each((Token.cancellation(1), Stage.canceled), (:completion(bicycle()), :bound))
  expect initiator.reply(ruling) is none
  expect initiator.stage() == stage
}

test "a party that holds both promises asks to complete, and still takes a late signature" {
  side = each(Side.all)
  var party = committed(side)
  expect party.time_out() == Envelope {
    from: :party(side),
    to: :arbiter,
    message: :pair(:promise(:initiator, bicycle()), :promise(:responder, bicycle())),
  }

  _ = party.reply(:signature(side.other(), bicycle()))
  expect party.stage() == :bound
}

test "a responder that has seen a cancellation never signs" {
  var responder = committed(:responder)
  expect responder.reply(:cancellation(1)) is none
  expect responder.receive(:single(:signature(:initiator, bicycle()))) == :ignored(:unexpected)
  expect responder.stage() == :canceled
}

test "a responder that hasn't promised has nothing to ask, and takes no signature" {
  var responder = Party.new(:responder, bicycle_text)
  expect responder.time_out() is none
  expect responder.receive(:single(:signature(:initiator, bicycle()))) == :ignored(:unexpected)
}

test "tokens of another text or another exchange are ignored" {
  var initiator = offered()
  expect initiator.receive(:single(:promise(:responder, bargain()))) == :ignored(:other_text)
  expect initiator.receive(:single(:completion(bargain()))) == :ignored(:other_text)
  expect initiator.receive(:single(:promise(:responder, other_bicycle())))
    == :ignored(:other_exchange)
  expect initiator.receive(:single(:cancellation(2))) == :ignored(:other_exchange)
  expect initiator == offered()
}

test "a party's own token, sent back to it, is ignored" {
  side = each(Side.all)
  var party = committed(side)
  token =
    each(Token.promise(side, bicycle()), :signature(side, bicycle()), :cancel_request(side, 1))
  expect party.receive(:single(token)) == :ignored(:unexpected)
}

test "a responder that has signed answers repeats, however often it resent its promise" {
  var responder = committed(:responder, Settings { resends: 2 })
  for _ in 0..each(0..=3) { _ = responder.time_out() }
  signature = Token.signature(:initiator, bicycle())
  for _ in 0..3 {
    expect responder.reply(signature) == :single(:signature(:responder, bicycle()))
  }

  expect responder.receive(:single(signature)) == :ignored(:unexpected)
  expect responder.time_out() is none
}

test "other repeats are ignored, and spend no resend" {
  side = each(Side.all)
  var party = committed(side, Settings { resends: 2 })
  expect party.receive(:single(:promise(side.other(), bicycle()))) == :ignored(:unexpected)
  _ = party.reply(:signature(side.other(), bicycle()))
  expect party.receive(:single(:promise(side.other(), bicycle()))) == :ignored(:unexpected)
  expect party.receive(:single(:signature(:responder, bicycle()))) == :ignored(:unexpected)
  expect party.receive(:single(:signature(:initiator, bargain()))) == :ignored(:other_text)
  expect party.resends_left == 2
}

test "a responder that has a ruling doesn't sign, even with resends left" {
  var responder = committed(:responder, Settings { resends: 2 })
  _ = responder.reply(each(Token.completion(bicycle()), :cancellation(1)))
  expect responder.receive(:single(:signature(:initiator, bicycle()))) == :ignored(:unexpected)
}

fn deal_in(exchange: Int) -> Deal { Deal { ..bicycle(), exchange } }

fn offer(canceled: Int) -> Message {
  :pair(:promise(:initiator, deal_in(canceled + 1)), :cancellation(canceled))
}

test "an initiator follows each cancellation but the last with an offer, and may resend that" {
  var initiator = offered(Settings { resends: 1, attempts: 3 })
  for canceled in 1..3 {
    expect initiator.reply(:cancellation(canceled)) == offer(canceled)
    expect initiator.receive(:single(:cancellation(canceled))) == :ignored(:other_exchange)
    expect initiator.time_out()?.message == offer(canceled)
    expect initiator.time_out()?.message == :single(:cancel_request(:initiator, canceled + 1))
  }

  expect initiator.reply(:cancellation(3)) is none
  expect initiator.stage() == :canceled
}

// A responder that may use exchanges 1 to 5, and has promised in the second.
fn in_second_exchange() -> Party {
  var responder = Party.new(:responder, bicycle_text, Settings { attempts: 5 })
  _ = responder.receive(offer(1))
  responder
}

fn Party.takes_offer(edit self, canceled: Int) -> Bool {
  before = self
  reaction = @receive(offer(canceled))
  :kept(reply) = reaction else {
    expect reaction == :ignored(:unexpected) and self == before
    return false
  }

  expect reply?.message == :single(:promise(:responder, deal_in(canceled + 1)))
  expect @evidence.has_all(before.evidence) and @evidence.has_all(Set.of(offer(canceled).tokens()))
  expect @stage() == :committed
  true
}

test "a responder that hasn't promised takes an offer of any of the script's later exchanges" {
  var responder = Party.new(:responder, bicycle_text, Settings { attempts: 5 })
  canceled = each(-1..=6)
  expect responder.takes_offer(canceled) == (canceled is 1..=4)
}

test "a responder that's waiting only takes an offer that cancels its own exchange" {
  var responder = in_second_exchange()
  canceled = each(0..=5)
  expect responder.takes_offer(canceled) == (canceled == 2)
}

test "a responder that's released takes an offer of any later exchange" {
  var responder = in_second_exchange()
  expect responder.reply(:cancellation(2)) is none
  canceled = each(0..=5)
  expect responder.takes_offer(canceled) == (canceled is 2..=4)
}

test "a responder that's bound takes no offer" {
  var responder = in_second_exchange()
  _ = responder.reply(each(Token.signature(:initiator, deal_in(2)), :completion(deal_in(2))))
  expect not responder.takes_offer(each(0..=5))
}

test "an offer on a different text is ignored as that, whatever else is wrong with it" {
  var responder = in_second_exchange()
  canceled = each(1..=4)
  promise = Token.promise(:initiator, Deal { ..bargain(), exchange: canceled + 1 })
  expect responder.receive(:pair(promise, :cancellation(canceled))) == :ignored(:other_text)
}

test "no other pair is an offer" {
  var responder = Party.new(:responder, each(bicycle_text, bargain_text), Settings { attempts: 3 })
  promise = Token.promise(:initiator, deal_in(2))
  message = each(
    Message.pair(:cancellation(1), promise),
    :pair(promise, :cancellation(2)),
    :pair(promise, :cancellation(Int.max_value())),
    :pair(promise, :cancel_request(:initiator, 1)),
    :pair(:promise(:responder, deal_in(2)), :cancellation(1)),
    :pair(:promise(:initiator, deal_in(3)), :cancellation(1)),
    offer(0),
    offer(3),
  )
  expect responder.receive(message) == :ignored(:unexpected)
}

test "an initiator takes no offer" {
  var initiator = offered(Settings { attempts: 3 })
  expect not initiator.takes_offer(1)
}

test "a withdrawn party doesn't begin an exchange" {
  var party = Party.new(each(Side.all), bicycle_text)
  party.withdraw()
  expect party.start() is none and party.time_out() is none
  expect party.receive(:single(:promise(:initiator, bicycle())))
    == :ignored(if party.side == :responder { :unwanted } else { :unexpected })
  expect party.evidence.is_empty()
}

test "a withdrawn initiator cancels without resending, takes either ruling and makes no offer" {
  var initiator = offered(Settings { resends: 2, attempts: 3 })
  initiator.withdraw()
  promise = Message.single(:promise(:responder, bicycle()))
  expect initiator.receive(promise) == :ignored(:unwanted)
  for _ in 0..2 {
    expect initiator.time_out()?.message == :single(:cancel_request(:initiator, 1))
  }

  expect initiator.receive(promise) == :ignored(:unexpected)
  (ruling, stage) = each((Token.cancellation(1), Stage.canceled), (:completion(bicycle()), :bound))
  expect initiator.reply(ruling) is none
  expect initiator.stage() == stage
}

test "an initiator that withdraws after signing asks to complete, without resending" {
  var initiator = committed(:initiator, Settings { resends: 2 })
  initiator.withdraw()
  expect initiator.time_out() == Envelope {
    from: :party(:initiator),
    to: :arbiter,
    message: :pair(:promise(:initiator, bicycle()), :promise(:responder, bicycle())),
  }

  expect initiator.reply(each(Token.completion(bicycle()), :signature(:responder, bicycle())))
    is none
  expect initiator.stage() == :bound
}

test "a withdrawn responder goes on with the exchange that it's waiting in" {
  var responder = committed(:responder, Settings { resends: 1 })
  responder.withdraw()
  expect responder.time_out()?.message == :single(:promise(:responder, bicycle()))
  expect responder.time_out()?.to == :arbiter
  for _ in 0..2 {
    expect responder.reply(:signature(:initiator, bicycle()))
      == :single(:signature(:responder, bicycle()))
  }
}

test "an offer is only unwanted if the responder would otherwise have taken it" {
  var willing = in_second_exchange()
  if each(none, Token.cancellation(2), :completion(deal_in(2))) is some(ruling) {
    _ = willing.reply(ruling)
  }

  var withdrawn = copy willing
  withdrawn.withdraw()
  canceled = each(0..=5)
  deal = Deal { ..each(bicycle(), bargain()), exchange: canceled + 1 }
  message = Message.pair(:promise(:initiator, deal), :cancellation(canceled))
  usual = willing.receive(message)
  expect withdrawn.receive(message) == if usual is :kept(_) { :ignored(:unwanted) } else { usual }
}
