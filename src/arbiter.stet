// The arbiter's rules. It rules on an exchange once, for whoever asks first, and gives everyone who
// asks later the same ruling.
import ./tokens { Deal, Message, Token }

// The rulings are all that the arbiter saves. It has to save one before it sends it.
pub type Arbiter { pub readonly rulings: Map<Int, Token> = Map() }
  claim every exchange, ruling in @rulings {
    ruling.author() == :arbiter and ruling.exchange() == exchange
  }
  // A ruling is final, so no exchange is both canceled and completed.
  claim every method {
    every exchange, ruling in old @rulings { @rulings.get(exchange) == ruling }
  }

pub type Refusal = not_the_initiator | different_deals | not_a_request
pub type Answer = ruling(Token) | refused(Refusal)

pub fn Arbiter.new() -> Arbiter { Arbiter {} }

// Whether a message is one that the arbiter has to answer with its ruling on this exchange.
pub spec fn is_request(message: Message, exchange: Int) -> Bool {
  message == :single(:cancel_request(:initiator, exchange))
    or (message is :pair(:promise(:initiator, deal), :promise(:responder, other_deal))
      and deal == other_deal
      and deal.exchange == exchange)
}

// The answer that a message gets if its exchange has no ruling yet.
fn first_answer(message: Message) -> Answer {
  match message {
    :single(:cancel_request(:initiator, exchange)) => :ruling(:cancellation(exchange))
    :single(:cancel_request(:responder, _)) => :refused(:not_the_initiator)
    :pair(:promise(side, deal), :promise(other_side, other_deal)) if side != other_side => if deal
        == other_deal {
      :ruling(:completion(deal))
    } else {
      :refused(:different_deals)
    }
    else => :refused(:not_a_request)
  }
}

pub fn Arbiter.answer(edit self, message: Message) -> Answer {
  // It only sends a ruling that it has saved, and a refusal changes nothing.
  claim match result {
    :ruling(ruling) => @rulings.get(ruling.exchange()) == ruling
    :refused(_) => identical(self, old self)
  }

  // Promises over different text, or from different exchanges, never combine.
  claim if message is :pair(:promise(_, deal), :promise(_, other_deal)) and deal != other_deal {
    result is :refused(_)
  }

  match first_answer(message) {
    :ruling(ruling) => :ruling(@rulings.get_or_insert(ruling.exchange(), ruling))
    :refused(refusal) => :refused(refusal)
  }
}
