// Checks the trace of a printed report against the rules in README.md and NOTES.md. It goes by the
// words alone, and shares no code with the simulation.
import ./reader { Line, exchange_of, sent_message }

// Whether the trace ends with this party and the arbiter up, and both links between them working.
pub fn can_reach_arbiter(trace: [Line], name: Str) -> Bool {
  ends_up(trace, name)
    and ends_up(trace, "arbiter")
    and ends_working(trace, "{name} to arbiter")
    and ends_working(trace, "arbiter to {name}")
}

fn ends_up(trace: [Line], name: Str) -> Bool {
  latest = trace.last_where(
    line => line.actor == name and (line.deed.starts_with("crashes") or line.deed == "restarts")
  )
  latest is none or latest?.deed == "restarts"
}

fn ends_working(trace: [Line], link: Str) -> Bool {
  latest = trace.last_where(line => line.deed == "{link} fails" or line.deed == "{link} works")
  latest is none or latest?.deed == "{link} works"
}

// Every exchange that the trace names and that isn't the script's has one note, lowest first. The
// notes are the paragraph before the outcome, and those on crashes begin it.
pub fn check_notes(printed: Str, trace: [Line], attempts: Int) {
  var others = Set<Int>()
  for line in trace {
    for words in line.deed.split_text(" from exchange ")[1..] {
      exchange = words.cut(' ').0.trim_suffix(",").to_int() else panic("an exchange has a number")
      if not (1 <= exchange <= attempts) { others.add(exchange) }
    }
  }

  var notes = ""
  for line in printed.lines() {
    if line.starts_with("Note: the crash") { notes += "{line}\n" }
  }

  for exchange in others.keys().sorted() {
    notes += "Note: exchange {exchange} isn't one of this script's, so its tokens make no contract.\n"
  }

  expect printed.count("Note: ") == notes.count("Note: ")
  paragraphs = printed.split_text("\n\n")
  if notes != "" { expect "{paragraphs[paragraphs.size - 2]}\n" == notes }
}

// A node only sends another's token after receiving it, unless it's a cheater that's replaying
// an exchange that isn't the script's. Returns the tokens that it should end up with, whatever
// crashes it had.
pub fn check_tokens(trace: [Line], name: Str, attempts: Int) -> Set<Text> {
  var held = Set<Text>(), is_honest = true
  for line in trace.filter(line => line.actor == name) {
    if line.deed == "stops following the rules" { is_honest = false }
    if line.deed.strip_prefix("receives ") is some(message) and not message.contains(", and ") {
      for token in message.split_text(" and ") { held.add(token) }
    }

    message = sent_message(line)?.0 else line.deed.strip_prefix("crashes before sending ")
    for token in (message else continue).split_text(" and ") {
      is_own = token.starts_with("{name}'s ")
      if is_own and is_honest { held.add(token) }
      is_replay = not is_honest and not (1 <= exchange_of(token) <= attempts)
      expect is_own or held.has(token) or is_replay
    }
  }

  held
}

type Link { to: Text, delay: Int = 1, is_cut: Bool = false, latest: Text = "" }
type Parcel { arrival: Int, to: Text, message: Text }

// Whatever is put on a working link arrives once, on time and in order, and nothing else does. A
// node that's down misses it, and sends nothing.
pub fn check_links(trace: [Line]) {
  var links = Map<Text, Link>(), on_the_way = List<Parcel>(), down = Set<Text>()
  for line in trace {
    if line.deed.starts_with("crashes") { down.add(line.actor) }
    if line.deed == "restarts" { down.swap_remove(line.actor) }
    if sent_message(line) is some((message, to)) {
      expect not down.has(line.actor)
      edit link = links.get_or_insert("{line.actor} to {to}", Link { to })
      link.latest = message
      link.carry(line.time, edit on_the_way)
    } else if line.actor == "link" {
      words = line.deed.words().list()
      edit link = links.get_or_insert("{words[0]} to {words[2]}", Link { to: words[2] })
      match words[3] {
        "takes" => link.delay = words[4].strip_suffix("s")?.to_int() else panic("not a time")
        "repeats" => link.carry(line.time, edit on_the_way)
        else => link.is_cut = words[3] == "fails"
      }
    } else if line.deed.starts_with("receives") or line.deed.starts_with("is down") {
      first = on_the_way.find_min_by(parcel => parcel.arrival) else panic("nothing was sent")
      parcel = on_the_way.remove(first)
      verb = if down.has(line.actor) { "is down, and misses" } else { "receives" }
      expect line.time == parcel.arrival and line.actor == parcel.to
      expect line.deed == "{verb} {parcel.message}"
        or line.deed.starts_with("{verb} {parcel.message}, and ")
    }
  }

  expect on_the_way.is_empty()
}

fn Link.carry(self, now: Int, edit on_the_way: List<Parcel>) {
  if not @is_cut {
    on_the_way.push(Parcel { arrival: now + @delay, to: @to, message: @latest })
  }
}
