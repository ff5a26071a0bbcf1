// Reads a printed report as a user would. It goes by the words alone, and shares no code with the
// program. audit.tests and conduct.tests judge what it reads.

pub data Report {
  printed: Text,
  trace: List<Line>,
  parties: List<Holdings>,
  issued: List<Text>,  // the arbiter's rulings
}

pub fn read_report(printed: Str) -> Report {
  Report {
    printed,
    trace: read_trace(printed),
    parties: [holdings(printed, "alice"), holdings(printed, "bob")],
    issued: listed(paragraph(printed, "arbiter has issued")),
  }
}

// For "10s  alice times out", the actor is "alice" and the deed is "times out".
pub data Line { time: Int, actor: Text, deed: Text }

pub fn read_trace(printed: Str) -> List<Line> {
  paragraphs = printed.split_text("\n\n")
  paragraph = paragraphs.get(1) else panic("a report has a trace")
  paragraph.lines().filter(line => not line.is_blank()).filter_map(read_line)
}

fn read_line(line: Str) -> Line? {
  (time, event) = line.trim().cut_text("s  ")
  (actor, deed) = (try event).cut(' ')
  Line { time: try time.to_int(), actor, deed: try deed }
}

// Returns what the line's actor sends, and to whom.
pub fn sent_message(line: Line) -> (Str, Str)? {
  (message, to) = (try line.deed.strip_prefix("sends ")).cut_text(" to ")
  (message, try to)
}

pub fn origin(exchange: Int) -> Text {
  if exchange == 1 { "" } else { " from exchange {exchange}" }
}

pub fn exchange_of(token: Str) -> Int {
  number = token.cut_text(" from exchange ").1 else return 1
  number.to_int() else panic("an exchange has a number")
}

// One party's paragraph of the report.
pub data Holdings { name: Text, heading: Text, tokens: List<Text> }

fn holdings(printed: Str, name: Str) -> Holdings {
  lines = paragraph(printed, "{name} is ")
  Holdings { name, heading: lines[0], tokens: listed(lines) }
}

fn paragraph(printed: Str, opening: Str) -> List<Text> {
  found = printed.split_text("\n\n").first_where(part => part.starts_with(opening))
    else panic("each node has a paragraph")
  found.lines().map(line => "{line.trim()}")
}

fn listed(lines: [Text]) -> List<Text> { copy lines[1..] }

pub fn Holdings.is_honest(self) -> Bool { @heading.contains(" is honest,") }
pub fn Holdings.is_waiting(self) -> Bool { @heading.contains("waiting") }

// `terms` is a text and an exchange, in the report's words.
pub fn Holdings.shows_contract(self, terms: Str) -> Bool {
  @tokens.has("arbiter's completion on {terms}") or ["alice", "bob"].all(name => {
    @tokens.has("{name}'s signature on {terms}")
      or @tokens.has("anything that {name} cares to sign")
  })
}
