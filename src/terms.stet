// What the words in the guarantees mean. These only look at data, and on purpose call none of the
// code that they judge, so a slip in that code can't change what's promised.
import ./tokens { Deal, Message, Node, Side, Token }
import ./world { Player, World }

pub spec fn player(world: World, side: Side) -> Player {
  match side {
    :initiator => world.initiator
    :responder => world.responder
  }
}

pub spec fn is_honest(world: World, side: Side) -> Bool { player(world, side) is :honest(_) }

// Whether an exchange is one of the script's own.
pub spec fn is_own(world: World, exchange: Int) -> Bool { 1 <= exchange <= world.settings.attempts }

pub spec fn is_written_by(token: Token, node: Node) -> Bool {
  match token {
    :promise(side, _) | :signature(side, _) | :cancel_request(side, _) => node == :party(side)
    :cancellation(_) | :completion(_) => node == :arbiter
  }
}

pub spec fn carries(message: Message, token: Token) -> Bool {
  match message {
    :single(only) => token == only
    :pair(first, second) => token == first or token == second
  }
}

// Whether something is true of each token of a message.
pub spec fn each_token(message: Message, is_so: fn(Token) -> Bool) -> Bool {
  match message {
    :single(only) => is_so(only)
    :pair(first, second) => is_so(first) and is_so(second)
  }
}

// Whether a side could lay this token before a court.
pub spec fn can_show(world: World, side: Side, token: Token) -> Bool {
  match player(world, side) {
    :honest(party) => party.evidence.has(token)
    :cheater(received) => received.has(token) or is_free_to_cheater(world, side, token)
  }
}

// A cheater can write its own tokens, and is assumed to have all those of other exchanges.
pub spec fn is_free_to_cheater(world: World, cheater: Side, token: Token) -> Bool {
  match token {
    :promise(author, deal) | :signature(author, deal) =>
      author == cheater or not is_own(world, deal.exchange)
    :cancel_request(author, exchange) => author == cheater or not is_own(world, exchange)
    :completion(deal) => not is_own(world, deal.exchange)
    :cancellation(exchange) => not is_own(world, exchange)
  }
}

// Whether a node may use a token: it wrote it, it was given it, or a cheater has it for free.
pub spec fn is_entitled(world: World, node: Node, token: Token) -> Bool {
  is_written_by(token, node)
    or world.given.has((node, token))
    or (node is :party(side)
      and not is_honest(world, side)
      and is_free_to_cheater(world, side, token))
}

// A binding contract is both signatures on one text, or the arbiter's completion.
pub spec fn has_contract(world: World, side: Side, deal: Deal) -> Bool {
  is_own(world, deal.exchange)
    and ((can_show(world, side, :signature(:initiator, deal))
        and can_show(world, side, :signature(:responder, deal)))
      or can_show(world, side, :completion(deal)))
}

// Whether anyone holds this contract, or the arbiter has completed it, even if nobody was told.
pub spec fn is_concluded(world: World, deal: Deal) -> Bool {
  has_contract(world, :initiator, deal)
    or has_contract(world, :responder, deal)
    or (is_own(world, deal.exchange)
      and world.arbiter.rulings.get(deal.exchange) == :completion(deal))
}

// Whether a side is honest, and has promised this deal.
pub spec fn has_promised(world: World, side: Side, deal: Deal) -> Bool {
  player(world, side) is :honest(party) and party.evidence.has(:promise(side, deal))
}

// Whether a side is honest, and has withdrawn.
pub spec fn has_withdrawn(world: World, side: Side) -> Bool {
  player(world, side) is :honest(party) and party.has_withdrawn
}

// Whether a side holds this contract, or the cancellation of its exchange.
pub spec fn is_settled(world: World, side: Side, deal: Deal) -> Bool {
  has_contract(world, side, deal) or can_show(world, side, :cancellation(deal.exchange))
}

// Whether an honest side has promised in its current exchange, and that isn't settled for it.
pub spec fn is_waiting(world: World, side: Side) -> Bool {
  player(world, side) is :honest(party)
    and has_promised(world, side, party.deal)
    and not is_settled(world, side, party.deal)
}

// The code, and so the report, answers each of these questions as the terms do.
pub proof fn code_agrees_on_tokens(world: World, side: Side, token: Token) {
  claim world.is_honest(side) == is_honest(world, side)
  claim world.holds(side, token) == can_show(world, side, token)
}

pub proof fn code_agrees_on_contracts(world: World, side: Side, deal: Deal) {
  claim world.has_contract(side, deal) == has_contract(world, side, deal)
}

pub proof fn code_agrees_on_stages(world: World, side: Side) {
  claim (world.stage(side) is some(stage) and stage.is_waiting) == is_waiting(world, side)
  claim if player(world, side) is :honest(party) {
    (world.stage(side) == :bound) == has_contract(world, side, party.deal)
      and (world.stage(side) == :canceled) == party.evidence.has(:cancellation(party.deal.exchange))
  }
}
