// How a willing party answers the message that it's waiting for. `Party.receive` claims this, and
// progress.stet relies on it to show that a contract gets signed. The safety rules are elsewhere.
import ./party { Party, Reaction }
import ./tokens { Message, Side, Token }

// `before` and `after` are the party as it was when the message came, and as that left it.
pub spec fn moves_on(before: Party, after: Party, message: Message, reaction: Reaction) -> Bool {
  signs_for_promise(before, after, message, reaction)
    and is_bound_by_signature(before, after, message, reaction)
    and offers_after_cancellation(before, after, message, reaction)
    and promises_for_offer(after, message, reaction)
}

// An initiator answers the responder's promise with its signature.
spec fn signs_for_promise(
  before: Party,
  after: Party,
  message: Message,
  reaction: Reaction,
) -> Bool {
  if after.side == :initiator
      and not before.has_withdrawn
      and before.stage() == :offered
      and message == :single(:promise(:responder, before.deal)) {
    after.deal == before.deal
      and after.stage() == :committed
      and answers(reaction, :responder, :signature(:initiator, after.deal))
  }
}

// The other's signature binds a party that holds both promises, and a responder signs back.
spec fn is_bound_by_signature(
  before: Party,
  after: Party,
  message: Message,
  reaction: Reaction,
) -> Bool {
  if before.stage() == :committed
      and message == :single(:signature(after.side.other(), before.deal)) {
    after.deal == before.deal
      and after.stage() == :bound
      and if after.side == :responder {
        answers(reaction, :initiator, :signature(:responder, after.deal))
      } else {
        reaction == :kept(none)
      }
  }
}

// An initiator that has attempts left answers a cancellation with an offer.
spec fn offers_after_cancellation(
  before: Party,
  after: Party,
  message: Message,
  reaction: Reaction,
) -> Bool {
  if after.side == :initiator
      and not before.has_withdrawn
      and before.stage().is_waiting
      and before.deal.exchange < after.settings.attempts
      and message == :single(:cancellation(before.deal.exchange)) {
    after.deal.exchange == before.deal.exchange + 1
      and after.stage() == :offered
      and reaction is :kept(some(offer))
      and offer.to == :party(:responder)
      and offer.message
        == :pair(:promise(:initiator, after.deal), :cancellation(before.deal.exchange))
  }
}

// A responder that takes an offer moves to its exchange, and answers with its promise.
spec fn promises_for_offer(after: Party, message: Message, reaction: Reaction) -> Bool {
  if message is :pair(:promise(_, offered), _) and reaction is :kept(_) {
    after.deal == offered
      and after.stage() == :committed
      and answers(reaction, :initiator, :promise(:responder, offered))
  }
}

spec fn answers(reaction: Reaction, to: Side, token: Token) -> Bool {
  reaction is :kept(some(reply)) and reply.to == :party(to) and reply.message == :single(token)
}
