// Checks the trace of a printed report against the rules in README.md and NOTES.md. It goes by the
// words alone, and shares no code with the simulation.

// For "10s  alice times out", the actor is "alice" and the deed is "times out".
pub data Line { time: Int, actor: Text, deed: Text }

pub fn read_trace(printed: Str) -> List<Line> {
  paragraphs = printed.split_text("\n\n")
  paragraph = paragraphs.get(1) else panic("a report has a trace")
  paragraph.lines().filter(line => not line.is_blank()).filter_map(read_line)
}

fn read_line(line: Str) -> Line? {
  (time, event) = line.trim().cut_text("s  ")
  (actor, deed) = (try event).cut(' ')
  Line { time: try time.to_int(), actor, deed: try deed }
}

// Whether the trace ends with this party and the arbiter up, and both links between them working.
pub fn can_reach_arbiter(trace: [Line], name: Str) -> Bool {
  ends_up(trace, name)
    and ends_up(trace, "arbiter")
    and ends_working(trace, "{name} to arbiter")
    and ends_working(trace, "arbiter to {name}")
}

fn ends_up(trace: [Line], name: Str) -> Bool {
  latest = trace.last_where(
    line => line.actor == name and (line.deed.starts_with("crashes") or line.deed == "restarts")
  )
  latest is none or latest?.deed == "restarts"
}

fn ends_working(trace: [Line], link: Str) -> Bool {
  latest = trace.last_where(line => line.deed == "{link} fails" or line.deed == "{link} works")
  latest is none or latest?.deed == "{link} works"
}

// An honest party times out exactly when it's due to, and at no other time. The first `scripted`
// lines came before the script ended, and after those a timeout is the party's last.
pub fn check_timeouts(trace: [Line], name: Str, scripted: Int) {
  var is_waiting = false, due: Int? = none, patience = 10
  for index, line in trace {
    expect line.time <= (due else line.time)
    if line.actor != name { continue }
    if line.deed == "stops following the rules" { return }
    if line.deed == "times out" {
      expect due == line.time
      patience *= 2
      due = if index < scripted { line.time + patience } else { none }
      continue
    }

    has_kept = line.deed.starts_with("receives") and not line.deed.contains("ignores")
    has_opened = name == "alice"
      and line.deed.contains("alice's promise")
      and line.deed.contains("send")
      and not line.deed.contains(" and ")
    if has_kept or has_opened { is_waiting = line.deed.contains("'s promise") }
    if has_kept or has_opened or line.deed == "restarts" {
      patience = 10
      due = if is_waiting { line.time + patience } else { none }
    }

    if line.deed.starts_with("crashes") { due = none }
  }

  expect due is none
}
