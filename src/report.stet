// Puts a finished simulation into words: what happened, who holds what, and the outcome.
import ./arbiter { Refusal }
import ./names { of_node, of_side, quoted }
import ./party { Objection, Stage }
import ./simulation { Event, Fault, Simulation }
import ./tokens { Deal, Message, Side, Token, first_exchange }
import ./world { Effect, World }

// Passes the report to `add` a line at a time, since a trace that keeps quoting a long text can be
// far larger than its script. A token's text is only shown where it isn't `contract`.
// `unmade_crash_lines` are the script's lines that asked for a crash that never happened.
pub fn write<E>(
  simulation: Simulation,
  contract: Str,
  unmade_crash_lines: [Int],
  add: fn(Str) fails E,
) {
  add("Contract {quoted(contract)}\n\n")
  for entry in simulation.trace {
    add("{"{entry.time}s".pad_start(5)}  {describe_event(entry.event, contract)}\n")
  }

  var lines = List<Text>()
  for side in Side.all { lines += [""] + holdings(simulation.world, side, contract) }
  lines += [""] + rulings(simulation.world, contract)
  noted = notes(simulation, unmade_crash_lines)
  if not noted.is_empty() { lines += [""] + noted }
  lines += [""] + outcome(simulation.world)
  for line in lines { add("{line}\n") }
}

fn describe_event(event: Event, contract: Str) -> Text {
  match event {
    :link_changed(link, fault) =>
      "link {of_node(link.from)} to {of_node(link.to)} {describe_fault(fault)}"
    :sent(sent) =>
      "{of_node(sent.from)} sends {describe_message(sent.message, contract)} to {of_node(sent.to)}"
    :lost(lost) => "the link loses {describe_message(lost.message, contract)}"
    :delivered(sent, effect) =>
      "{of_node(sent.to)} receives {describe_message(sent.message, contract)}{remark(effect)}"
    :timed_out(side) => "{of_side(side)} times out"
    :crashed(node, none) => "{of_node(node)} crashes"
    :crashed(node, some(unsent)) =>
      "{of_node(node)} crashes before sending {describe_message(unsent, contract)}"
    :missed(sent) =>
      "{of_node(sent.to)} is down, and misses {describe_message(sent.message, contract)}"
    :restarted(node) => "{of_node(node)} restarts"
    :withdrew(side) => "{of_side(side)} withdraws"
    :began_cheating(side) => "{of_side(side)} stops following the rules"
    :failed_to_forge(side, token) =>
      "{of_side(side)} can't forge {describe_token(token, contract)}, and sends nothing"
  }
}

fn describe_fault(fault: Fault) -> Text {
  match fault {
    :delay(seconds) => "takes {seconds}s"
    :cut => "fails"
    :mend => "works"
    :repeat => "repeats"
  }
}

fn remark(effect: Effect) -> Text {
  match effect {
    :kept | :ruled => ""
    :ignored(objection) => ", and ignores it: {why_ignored(objection)}"
    :refused(refusal) => ", and refuses: {why_refused(refusal)}"
  }
}

table why_ignored(objection: Objection) -> Str {
  :other_exchange => "it's from another exchange"
  :other_text     => "it's on a different text"
  :unexpected     => "it isn't expected now"
  :unwanted       => "it's no longer wanted"
}

table why_refused(refusal: Refusal) -> Str {
  :not_the_initiator => "only the initiator may cancel"
  :different_deals   => "the promises don't match"
  :not_a_request     => "that isn't a request"
}

fn describe_message(message: Message, contract: Str) -> Text {
  message.tokens().map(token => describe_token(token, contract)).join(" and ")
}

fn describe_token(token: Token, contract: Str) -> Text {
  var words: Text = match token {
    :promise(side, _) => "{of_side(side)}'s promise"
    :signature(side, _) => "{of_side(side)}'s signature"
    :cancel_request(side, _) => "{of_side(side)}'s cancel-request"
    :cancellation(_) => "arbiter's cancellation"
    :completion(_) => "arbiter's completion"
  }

  if token.deal() is some(deal) and deal.text.value != contract {
    words += " on {quoted(deal.text.value)}"
  }

  words + origin(token.exchange())
}

fn origin(exchange: Int) -> Text {
  if exchange == first_exchange { "" } else { " from exchange {exchange}" }
}

fn holdings(world: World, side: Side, contract: Str) -> List<Text> {
  player = world.player(side)
  tokens = player.evidence().map(token => describe_token(token, contract))
  match player {
    :honest(party) => {
      withdrawal = if party.has_withdrawn { "has withdrawn, " } else { "" }
      listing("{of_side(side)} is honest, {withdrawal}{status(party.stage())}, and holds", tokens)
    }
    :cheater(_) => listing(
      "{of_side(side)} is cheating, and holds",
      tokens + ["anything that {of_side(side)} cares to sign"],
    )
  }
}

table status(stage: Stage) -> Str {
  :idle                                => "hasn't promised"
  :offered or :canceling or :committed => "is still waiting"
  :bound                               => "is bound"
  :canceled                            => "is released"
}

fn rulings(world: World, contract: Str) -> List<Text> {
  listing(
    "arbiter has issued",
    world.arbiter.rulings.map((_, token) => describe_token(token, contract)),
  )
}

fn listing(heading: Str, items: [Text]) -> List<Text> {
  if items.is_empty() { return ["{heading} nothing."] }
  ["{heading}:"] + items.map(item => "  {item}")
}

// Says where the story isn't what its script may have meant.
fn notes(simulation: Simulation, unmade_crash_lines: [Int]) -> List<Text> {
  var lines = List<Text>()
  for line in unmade_crash_lines { lines.push("Note: the crash on line {line} never happened.") }

  for exchange in other_exchanges(simulation) {
    lines.push(
      "Note: exchange {exchange} isn't one of this script's, so its tokens make no contract."
    )
  }

  lines
}

// The exchanges that the trace names and that aren't the script's, lowest first.
fn other_exchanges(simulation: Simulation) -> List<Int> {
  var exchanges = Set<Int>()
  for entry in simulation.trace {
    for token in tokens_named(entry.event) { exchanges.add(token.exchange()) }
  }

  exchanges.keys().filter(exchange => not simulation.world.settings.covers(exchange)).sorted()
}

fn tokens_named(event: Event) -> List<Token> {
  match event {
    :sent(sent) | :lost(sent) | :delivered(sent, _) | :missed(sent) => sent.message.tokens()
    :crashed(_, unsent) => unsent?.tokens() else []
    :failed_to_forge(_, token) => [token]
    :link_changed(_, _) | :timed_out(_) | :restarted(_) | :withdrew(_) | :began_cheating(_) => []
  }
}

// There's a line for each contract, lowest exchange first. It takes two cheaters to make more than
// one. Within an exchange, the texts come in the order that the evidence first names them.
fn outcome(world: World) -> List<Text> {
  var exchanges_by_text = Map<Frozen<Text>, Set<Int>>()
  for side in Side.all {
    for token in world.player(side).evidence() {
      deal = token.deal() else continue
      exchanges_by_text.get_or_insert(deal.text, Set()).add(deal.exchange)
    }
  }

  var deals = List<Deal>()
  for text, exchanges in exchanges_by_text {
    for exchange in exchanges { deals.push(Deal { exchange, text }) }
  }

  deals.sort_by(deal => deal.exchange)
  lines = deals.filter_map(deal => outcome_for(world, deal))
  if not lines.is_empty() { return lines }
  is_open = Side.all.any(side => world.stage(side)?.is_waiting == true)
  ["Neither holds a binding contract{if is_open { " so far" } else { "" }}."]
}

fn outcome_for(world: World, deal: Deal) -> Text? {
  holders = Side.all.filter(side => world.has_contract(side, deal))
  holder = try holders.first()
  contract = "a binding contract on {quoted(deal.text.value)}{origin(deal.exchange)}"
  if holders.size == 2 { return "Both hold {contract}." }
  other = holder.other()
  prospect = if world.is_honest(other) {
    "will get it on reaching the arbiter"
  } else {
    "cheated, and isn't owed a copy"
  }

  "Only {of_side(holder)} holds {contract}. {of_side(other)} {prospect}."
}
