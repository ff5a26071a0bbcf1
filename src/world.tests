import ./samples { agreed, bargain, bicycle, disagreed, other_bicycle }

// Delivers a message, then the reply to it, and so on, until `count` have been delivered.
fn World.relay(edit self, first: Envelope?, count: Int = 4) {
  var next = first
  for _ in 0..count {
    envelope = next else return
    next = @deliver(envelope).reply
  }
}

fn World.open(edit self, count: Int = 4) { @relay(@start(), count) }
fn World.ask_arbiter(edit self, side: Side) { @relay(@time_out(side)) }

fn World.trick(edit self, side: Side, to: Node, message: Message) {
  @relay(@send_by_hand(side, to, message))
}

fn World.holders(self) -> List<Side> { Side.all.filter(side => @has_contract(side, bicycle())) }

test "with nothing in the way, both get the contract and the arbiter hears nothing" {
  var world = agreed()
  world.open()
  expect world.holders() == [:initiator, :responder]
  expect world.sent.size == 4 and not world.sent.any(envelope => envelope.to == :arbiter)
}

test "wherever the exchange stops, and whoever asks first, both get the contract or neither" {
  delivered = each(0..=4)
  first = each(Side.all)
  var world = agreed()
  world.open(delivered)
  world.ask_arbiter(first)
  world.ask_arbiter(first.other())
  is_canceled = delivered == 0 or (delivered == 1 and first == :initiator)
  expect world.holders().size == if is_canceled { 0 } else { 2 }
}

test "parties with different texts get no contract" {
  var world = disagreed()
  world.open()
  world.ask_arbiter(:initiator)
  expect world.arbiter.rulings.get(1) == :cancellation(1)
  expect not world.has_contract(each(Side.all), each(bicycle(), bargain()))
}

test "a responder that completes in secret can't keep the contract to itself" {
  var world = agreed()
  world.corrupt(:responder)
  world.open()
  world.trick(
    :responder,
    :arbiter,
    :pair(:promise(:initiator, bicycle()), :promise(:responder, bicycle())),
  )
  expect world.holders() == [:responder]
  world.ask_arbiter(:initiator)
  expect world.holders() == [:initiator, :responder]
}

test "an initiator that cancels and then signs is bound like the responder" {
  var world = agreed()
  world.open(1)
  world.corrupt(:initiator)
  world.trick(:initiator, :arbiter, :single(:cancel_request(:initiator, 1)))
  world.trick(:initiator, :party(:responder), :single(:signature(:initiator, bicycle())))
  expect world.holders() == [:initiator, :responder]
}

test "a cheater can't send a token of this exchange that it wasn't given" {
  var world = agreed()
  world.corrupt(:responder)
  world.open()
  forged = each(
    Token.promise(:initiator, bargain()),
    :signature(:initiator, bicycle()),
    :cancel_request(:initiator, 1),
    :cancellation(1),
    :completion(bicycle()),
  )
  own = Token.promise(:responder, bicycle())
  message = each(Message.single(forged), :pair(own, forged), :pair(forged, own))
  expect world.send_by_hand(:responder, :arbiter, message) fails Forgery { .. }
  expect world.sent.size == 1
}

test "a cheater can replay another exchange's tokens, to no effect" {
  var world = agreed()
  world.corrupt(:responder)
  world.open()
  world.trick(:responder, :party(:initiator), :single(:completion(other_bicycle())))
  world.trick(:responder, :arbiter, :single(:cancel_request(:initiator, 2)))
  expect world.holders().is_empty() and not world.arbiter.rulings.has(1)
}

test "a cheater is handed just the tokens of the exchanges that aren't the script's" {
  var world = agreed(Settings { attempts: 3 })
  world.corrupt(:responder)
  exchange = each(-1..=5)
  deal = Deal { ..bicycle(), exchange }
  token = each(
    Token.promise(:initiator, deal),
    :signature(:initiator, deal),
    :cancel_request(:initiator, exchange),
    :cancellation(exchange),
    :completion(deal),
  )
  expect world.holds(:responder, token) == (exchange is not 1..=3)
  expect not world.has_contract(:responder, deal)
}
