import ./samples { bargain, bicycle, other_bicycle }
import ./tokens { Side }

fn cancel(side: Side) -> Message { :single(:cancel_request(side, 1)) }

fn complete(deal: Deal) -> Message {
  :pair(:promise(:initiator, deal), :promise(:responder, deal))
}

test "once it has canceled, it won't complete" {
  var arbiter = Arbiter.new()
  expect arbiter.answer(cancel(:initiator)) == :ruling(:cancellation(1))
  expect arbiter.answer(complete(bicycle())) == :ruling(:cancellation(1))
}

test "once it has completed, it won't cancel, or complete another text" {
  var arbiter = Arbiter.new()
  expect arbiter.answer(complete(bicycle())) == :ruling(:completion(bicycle()))
  expect arbiter.answer(cancel(:initiator)) == :ruling(:completion(bicycle()))
  expect arbiter.answer(complete(bargain())) == :ruling(:completion(bicycle()))
}

test "each exchange has its own ruling" {
  var arbiter = Arbiter.new()
  expect arbiter.answer(cancel(:initiator)) == :ruling(:cancellation(1))
  expect arbiter.answer(complete(other_bicycle())) == :ruling(:completion(other_bicycle()))
}

test "the promises may come in either order" {
  var arbiter = Arbiter.new()
  expect arbiter.answer(:pair(:promise(:responder, bicycle()), :promise(:initiator, bicycle())))
    == :ruling(:completion(bicycle()))
}

test "a bad request is refused, and leaves the exchange open" {
  var arbiter = Arbiter.new()
  promise = Token.promise(:initiator, bicycle())
  expect arbiter.answer(cancel(:responder)) == :refused(:not_the_initiator)
  expect arbiter.answer(:pair(promise, :promise(:responder, each(bargain(), other_bicycle()))))
    == :refused(:different_deals)
  expect arbiter.answer(:pair(promise, promise)) == :refused(:not_a_request)
  expect arbiter.answer(:single(promise)) == :refused(:not_a_request)
  expect arbiter.answer(:single(:completion(bicycle()))) == :refused(:not_a_request)
  expect arbiter.rulings.is_empty()
}
