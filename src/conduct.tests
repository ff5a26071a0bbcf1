// A plain model of an honest party, written from the rules in README.md. It follows the trace of a
// printed report, and shares no code with the program. Every token there has to show its text.
import ./reader { Line, exchange_of, origin }

pub data Rules { name: Text, text: Text, resends: Int, attempts: Int }

type State = idle | promised | canceling | signed | bound | released

type Model {
  rules: Rules,
  exchange: Int = 1,
  state: State = :idle,
  latest: Text = "",  // its latest message to the other party
  resent: Int = 0,
  due: Int? = none,
  patience: Int = 10,
  has_withdrawn: Bool = false,
}

// A message that the party has to send at once.
type Duty { message: Text, to: Text }

// An honest party times out, answers and ignores exactly when it should, and sends nothing else.
// The first `scripted` lines came before the script ended, and after those a request to the arbiter
// is the party's last in that exchange. Returns its state in the report's words, unless it cheats.
pub fn check_party(trace: [Line], rules: Rules, scripted: Int) -> Text? {
  var model = Model { rules }, duty: Duty? = none
  for index, line in trace {
    expect line.time <= (model.due else line.time)
    is_sending = line.deed.starts_with("sends") or line.deed.starts_with("crashes before sending")
    if line.actor == "alice" and model.is_alice() and model.state == :idle and is_sending {
      expect not model.has_withdrawn
      duty = model.say(:promised, model.token("alice's promise", 1), line.time)
    }

    if duty.take() is some(owed) {
      expect line.actor == rules.name
      expect line.deed == "sends {owed.message} to {owed.to}"
        or line.deed == "crashes before sending {owed.message}"
    } else if line.actor == rules.name {
      expect not is_sending
    }

    if line.actor != rules.name { continue }
    if line.deed == "stops following the rules" { return none }
    if line.deed == "withdraws" { model.withdraw(line.time) }
    if line.deed == "times out" {
      duty = model.time_out(line.time, may_ask_again: index < scripted)
    }

    if line.deed.strip_prefix("receives ") is some(rest) { duty = model.receive(rest, line.time) }
    if line.deed == "restarts" { model.set_timer(line.time) }
    if line.deed.starts_with("crashes") { model.due = none }
  }

  expect model.due is none and duty is none
  state = match model.state {
    :idle => "hasn't promised"
    :promised | :canceling | :signed => "is still waiting"
    :bound => "is bound"
    :released => "is released"
  }

  if model.has_withdrawn { "has withdrawn, {state}" } else { state }
}

fn Model.is_alice(self) -> Bool { @rules.name == "alice" }
fn Model.is_waiting(self) -> Bool { @state is :promised | :canceling | :signed }

fn Model.wants_out(self) -> Bool {
  @is_alice() and @has_withdrawn and @is_waiting() and @state != :signed
}

fn Model.token(self, name: Str, exchange: Int) -> Text {
  "{name} on \"{@rules.text}\"{origin(exchange)}"
}

fn Model.set_timer(edit self, now: Int) {
  @patience = 10
  @due = if @wants_out() { now } else if @is_waiting() { now + 10 } else { none }
}

fn Model.withdraw(edit self, now: Int) {
  @has_withdrawn = true
  if @wants_out() { @set_timer(now) }
}

fn Model.stop(edit self, state: State) -> Duty? {
  @state = state
  @due = none
  none
}

fn Model.say(edit self, state: State, message: Str, now: Int) -> Duty {
  @state = state
  @latest = message
  @resent = 0
  @set_timer(now)
  @repeat()
}

fn Model.repeat(self) -> Duty {
  Duty { message: @latest, to: if @is_alice() { "bob" } else { "alice" } }
}

fn Model.resend(edit self, now: Int) -> Duty {
  @resent += 1
  @set_timer(now)
  @repeat()
}

fn Model.time_out(edit self, now: Int, may_ask_again: Bool) -> Duty {
  expect @due == now
  is_silent = @is_alice() and @has_withdrawn
  if @resent < @rules.resends and not is_silent { return @resend(now) }
  @patience *= 2
  @due = if may_ask_again { now + @patience } else { none }
  if @is_alice() and @state != :signed {
    @state = :canceling
    return Duty { message: "alice's cancel-request{origin(@exchange)}", to: "arbiter" }
  }

  message = "{@token("alice's promise", @exchange)} and {@token("bob's promise", @exchange)}"
  Duty { message, to: "arbiter" }
}

const unexpected = "it isn't expected now"
const other_text = "it's on a different text"

fn Model.receive(edit self, words: Str, now: Int) -> Duty? {
  (message, reason) = words.cut_text(", and ignores it: ")
  (first, second) = message.cut_text(" and ")
  objection = if second is some(token) { @judge_pair(first, token) } else { @judge_token(first) }
  if objection is none and @has_withdrawn and first.contains("'s promise") {
    expect reason == "it's no longer wanted"
    return none
  }

  expect reason == objection
  if objection is not none { return none }

  @exchange = exchange_of(first)
  if @state == :bound { return @resend(now) }
  match first.cut_text(" on ").0.cut_text(" from ").0 {
    "alice's promise" => @say(:promised, @token("bob's promise", @exchange), now)
    "bob's promise" => @say(:signed, @token("alice's signature", @exchange), now)
    "alice's signature" => @say(:bound, @token("bob's signature", @exchange), now)
    "arbiter's cancellation"
        if @is_alice() and @exchange < @rules.attempts and not @has_withdrawn => {
      @exchange += 1
      @say(:promised, "{@token("alice's promise", @exchange)} and {first}", now)
    }
    "arbiter's cancellation" => @stop(:released)
    else => @stop(:bound)
  }
}

// These two return why the party ignores a message, or none if it takes it.
fn Model.judge_pair(self, first: Str, second: Str) -> Str? {
  canceled = exchange_of(second)
  is_offer = first.starts_with("alice's promise")
    and second.starts_with("arbiter's cancellation")
    and exchange_of(first) == canceled + 1
    and 1 <= canceled <= @rules.attempts - 1
  if @is_alice() or not is_offer { return unexpected }
  if first != @token("alice's promise", canceled + 1) { return other_text }
  if canceled + 1 <= @exchange or @state == :bound { return unexpected }
  if @is_waiting() and canceled != @exchange { unexpected } else { none }
}

fn Model.judge_token(self, token: Str) -> Str? {
  if exchange_of(token) != @exchange { return "it's from another exchange" }
  if token.contains(" on ") and not token.contains(" on \"{@rules.text}\"") { return other_text }
  if token.starts_with("arbiter's") and @is_waiting() { return none }
  may_answer_again = @latest.starts_with("bob's signature") and @resent < @rules.resends
  awaited = match (@is_alice(), @state) {
    (true, :promised) => "bob's promise"
    (true, :signed) => "bob's signature"
    (false, :idle) => "alice's promise"
    (false, :promised) => "alice's signature"
    (false, :bound) if may_answer_again => "alice's signature"
    else => return unexpected
  }

  if token.starts_with(awaited) { none } else { unexpected }
}
