// Judges a printed report against the rules in README.md and NOTES.md. It goes by the words alone,
// and shares no code with the simulation.
import ./conduct
import ./reader { Holdings, Line, Report, exchange_of, origin, read_report, sent_message }
import ./samples { bargain_text, bicycle_text }

// A report, and what it doesn't say about how it came to be. Alice's text is always the bicycle's,
// and every token has to be printed with its text.
pub data Story {
  printed: Text,
  responder_text: Text,
  resends: Int,
  attempts: Int,
  scripted: Int,      // how many lines the trace had when the script ended
  is_rebooted: Bool,  // The script ended by mending the arbiter's links and restarting every node.
}

pub fn judge(story: Story) {
  report = read_report(story.printed)
  check_links(report.trace)
  check_notes(report.printed, report.trace, story.attempts)
  check_rulings_are_final(report, story.attempts)
  check_rulings_are_listed(report, story.attempts)
  for party in report.parties {
    check_evidence(party, report.trace, story.attempts)
    check_conduct(party, report.trace, story)
    check_is_not_left_waiting(party, report.trace, story.is_rebooted)
  }

  deals = possible_deals(story.attempts)
  check_outcome(report, deals)
  check_is_fair(report, deals)
  check_nobody_is_bound_twice(report, deals)
}

// The arbiter never sends two different rulings on one of the script's exchanges.
fn check_rulings_are_final(report: Report, attempts: Int) {
  rulings =
    report.printed.lines().filter_map(line => line.cut_text("arbiter sends ").1?.cut_text(" to ").0)
  for exchange in 1..=attempts {
    expect Set.of(rulings.filter(ruling => exchange_of(ruling) == exchange)).size <= 1
  }
}

fn check_rulings_are_listed(report: Report, attempts: Int) {
  held = check_tokens(report.trace, "arbiter", attempts)
  expect Set.of(report.issued) == held.filter(token => token.starts_with("arbiter's"))
}

// A party lists just the tokens that the trace gave it, and is released just if it's honest and
// those cancel its latest exchange.
fn check_evidence(party: Holdings, trace: [Line], attempts: Int) {
  evidence = party.tokens.filter(token => not token.starts_with("anything"))
  expect Set.of(evidence) == check_tokens(trace, party.name, attempts)
  current = party.tokens.map(exchange_of).max() else 1
  expect party.heading.contains("is released")
    == (party.is_honest() and party.tokens.has("arbiter's cancellation{origin(current)}"))
}

// While it's honest, a party does just what the plain model does, and it ends in the same state.
fn check_conduct(party: Holdings, trace: [Line], story: Story) {
  rules = conduct.Rules {
    name: party.name,
    text: if party.name == "bob" { story.responder_text } else { bicycle_text },
    resends: story.resends,
    attempts: story.attempts,
  }

  state = conduct.check_party(trace, rules, story.scripted)
  standing = if state is some(words) { "is honest, {words}" } else { "is cheating" }
  expect party.heading.starts_with("{party.name} {standing},")
}

fn check_is_not_left_waiting(party: Holdings, trace: [Line], is_rebooted: Bool) {
  if is_rebooted { expect can_reach_arbiter(trace, party.name) }
  if party.is_waiting() { expect not can_reach_arbiter(trace, party.name) }
}

// `terms` is a text and the exchange, in the report's words.
type Deal { exchange: Int, terms: Text }

// Each of the stories' two texts, in each of the script's exchanges.
fn possible_deals(attempts: Int) -> List<Deal> {
  var deals = List<Deal>()
  for exchange in 1..=attempts {
    for text in [bicycle_text, bargain_text] {
      deals.push(Deal { exchange, terms: "\"{text}\"{origin(exchange)}" })
    }
  }

  deals
}

fn count_holders(report: Report, deal: Deal) -> Int {
  report.parties.count(party => party.shows_contract(deal.terms))
}

// The outcome says what the evidence shows.
fn check_outcome(report: Report, deals: [Deal]) {
  for deal in deals {
    holders = count_holders(report, deal)
    expect report.printed.contains("Both hold a binding contract on {deal.terms}.")
      == (holders == 2)
    expect report.printed.contains(" holds a binding contract on {deal.terms}.") == (holders == 1)
  }

  so_far = if report.parties.any(party => party.is_waiting()) { " so far" } else { "" }
  expect report.printed.ends_with("Neither holds a binding contract{so_far}.\n")
    == deals.all(deal => count_holders(report, deal) == 0)
}

// If anyone holds a contract, an honest party promised it, and holds it too unless it's waiting.
fn check_is_fair(report: Report, deals: [Deal]) {
  for deal in deals {
    if count_holders(report, deal) == 0 { continue }
    for party in report.parties {
      if not party.is_honest() { continue }
      expect party.tokens.has("{party.name}'s promise on {deal.terms}")
      if party.is_waiting() { continue }
      expect party.shows_contract(deal.terms) and party.heading.contains("is bound")
    }
  }
}

// If either party is honest, at most one exchange yields a contract, even one that nobody heard of.
fn check_nobody_is_bound_twice(report: Report, deals: [Deal]) {
  if not report.parties.any(party => party.is_honest()) { return }
  concluded = deals.filter(deal => {
    count_holders(report, deal) > 0 or report.issued.has("arbiter's completion on {deal.terms}")
  })

  expect Set.of(concluded.map(deal => deal.exchange)).size <= 1
}

// Whether the trace ends with this party and the arbiter up, and both links between them working.
fn can_reach_arbiter(trace: [Line], name: Str) -> Bool {
  ends_up(trace, name)
    and ends_up(trace, "arbiter")
    and ends_working(trace, "{name} to arbiter")
    and ends_working(trace, "arbiter to {name}")
}

fn ends_up(trace: [Line], name: Str) -> Bool {
  latest = trace.last_where(
    line => line.actor == name and (line.deed.starts_with("crashes") or line.deed == "restarts")
  )
  latest is none or latest?.deed == "restarts"
}

fn ends_working(trace: [Line], link: Str) -> Bool {
  latest = trace.last_where(line => line.deed == "{link} fails" or line.deed == "{link} works")
  latest is none or latest?.deed == "{link} works"
}

// Every exchange that the trace names and that isn't the script's has one note, lowest first. The
// notes are the paragraph before the outcome, and those on crashes begin it.
fn check_notes(printed: Str, trace: [Line], attempts: Int) {
  var others = Set<Int>()
  for line in trace {
    for words in line.deed.split_text(" from exchange ")[1..] {
      exchange = words.cut(' ').0.trim_suffix(",").to_int() else panic("an exchange has a number")
      if not (1 <= exchange <= attempts) { others.add(exchange) }
    }
  }

  var notes = ""
  for line in printed.lines() {
    if line.starts_with("Note: the crash") { notes += "{line}\n" }
  }

  for exchange in others.keys().sorted() {
    notes += "Note: exchange {exchange} isn't one of this script's, so its tokens make no contract.\n"
  }

  expect printed.count("Note: ") == notes.count("Note: ")
  paragraphs = printed.split_text("\n\n")
  if notes != "" { expect "{paragraphs[paragraphs.size - 2]}\n" == notes }
}

// A node only sends another's token after receiving it, unless it's a cheater that's replaying
// an exchange that isn't the script's. Returns the tokens that it should end up with, whatever
// crashes it had.
fn check_tokens(trace: [Line], name: Str, attempts: Int) -> Set<Text> {
  var held = Set<Text>(), is_honest = true
  for line in trace.filter(line => line.actor == name) {
    if line.deed == "stops following the rules" { is_honest = false }
    if line.deed.strip_prefix("receives ") is some(message) and not message.contains(", and ") {
      for token in message.split_text(" and ") { held.add(token) }
    }

    message = sent_message(line)?.0 else line.deed.strip_prefix("crashes before sending ")
    for token in (message else continue).split_text(" and ") {
      is_own = token.starts_with("{name}'s ")
      if is_own and is_honest { held.add(token) }
      is_replay = not is_honest and not (1 <= exchange_of(token) <= attempts)
      expect is_own or held.has(token) or is_replay
    }
  }

  held
}

type Link { to: Text, delay: Int = 1, is_cut: Bool = false, latest: Text = "" }
type Parcel { arrival: Int, to: Text, message: Text }

// Whatever is put on a working link arrives once, on time and in order, and nothing else does. A
// node that's down misses it, and sends nothing.
fn check_links(trace: [Line]) {
  var links = Map<Text, Link>(), on_the_way = List<Parcel>(), down = Set<Text>()
  for line in trace {
    if line.deed.starts_with("crashes") { down.add(line.actor) }
    if line.deed == "restarts" { down.swap_remove(line.actor) }
    if sent_message(line) is some((message, to)) {
      expect not down.has(line.actor)
      edit link = links.get_or_insert("{line.actor} to {to}", Link { to })
      link.latest = message
      link.carry(line.time, edit on_the_way)
    } else if line.actor == "link" {
      words = line.deed.words().list()
      edit link = links.get_or_insert("{words[0]} to {words[2]}", Link { to: words[2] })
      match words[3] {
        "takes" => link.delay = words[4].strip_suffix("s")?.to_int() else panic("not a time")
        "repeats" => link.carry(line.time, edit on_the_way)
        else => link.is_cut = words[3] == "fails"
      }
    } else if line.deed.starts_with("receives") or line.deed.starts_with("is down") {
      first = on_the_way.find_min_by(parcel => parcel.arrival) else panic("nothing was sent")
      parcel = on_the_way.remove(first)
      verb = if down.has(line.actor) { "is down, and misses" } else { "receives" }
      expect line.time == parcel.arrival and line.actor == parcel.to
      expect line.deed == "{verb} {parcel.message}"
        or line.deed.starts_with("{verb} {parcel.message}, and ")
    }
  }

  expect on_the_way.is_empty()
}

fn Link.carry(self, now: Int, edit on_the_way: List<Parcel>) {
  if not @is_cut {
    on_the_way.push(Parcel { arrival: now + @delay, to: @to, message: @latest })
  }
}
