// What the nodes say to each other, and which of it adds up to a binding contract.

pub type Side = initiator | responder
pub type Node = party(Side) | arbiter

pub table Side.other(self) -> Side {
  :initiator => :responder
  :responder => :initiator
}

// Both parties begin in this exchange, and a token is of this one unless it's said not to be.
pub const first_exchange = 1

// A contract's text, in one attempt to sign it. The exchange's number keeps the tokens of one
// attempt from counting in another. The text is shared, since it may be long and every token names
// it.
pub data Deal { exchange: Int, text: Frozen<Text> }

pub fn Deal.new(exchange: Int, take text: Text) -> Deal { Deal { exchange, text: Frozen.of(text) } }

// A token stands for a statement that its author has signed. Anyone who holds one can pass it on.
pub type Token =
  | promise(Side, Deal)        // "I'll sign this, and the arbiter may hold me to that."
  | signature(Side, Deal)      // "I sign this."
  | cancel_request(Side, Int)  // "Please cancel this exchange."
  | cancellation(Int)          // The arbiter's "I'll never complete this exchange."
  | completion(Deal)           // The arbiter's "Both sides have promised this, so it binds them."

pub fn Token.author(self) -> Node {
  match self {
    :promise(side, _) | :signature(side, _) | :cancel_request(side, _) => :party(side)
    :cancellation(_) | :completion(_) => :arbiter
  }
}

pub fn Token.exchange(self) -> Int {
  match self {
    :promise(_, deal) | :signature(_, deal) | :completion(deal) => deal.exchange
    :cancel_request(_, exchange) | :cancellation(exchange) => exchange
  }
}

// Canceling is about a whole exchange, so those tokens name no text.
pub fn Token.deal(self) -> Deal? {
  match self {
    :promise(_, deal) | :signature(_, deal) | :completion(deal) => deal
    :cancel_request(_, _) | :cancellation(_) => none
  }
}

// A party asks the arbiter to complete a contract by sending it the pair of promises. The initiator
// offers a new exchange by pairing its promise with the cancellation of the one before.
pub type Message = single(Token) | pair(Token, Token)

pub fn Message.tokens(self) -> List<Token> {
  match self {
    :single(token) => [token]
    :pair(first, second) => [first, second]
  }
}

pub data Envelope { from: Node, to: Node, message: Message }

// Whether a court would enforce the deal for someone who holds these tokens. Promises never bind.
pub fn binds(deal: Deal, holds: fn(Token) -> Bool) -> Bool {
  holds(:completion(deal))
    or (holds(:signature(:initiator, deal)) and holds(:signature(:responder, deal)))
}
