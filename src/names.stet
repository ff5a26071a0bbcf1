// How scripts and reports name things.
import json
import printf
import ./tokens { Node, Side }

// The number of the exchange that a script plays out.
pub const this_exchange = 1

pub table of_side(side: Side) -> Str {
  :initiator => "alice"
  :responder => "bob"
}

pub fn of_node(node: Node) -> Str {
  if node is :party(side) { of_side(side) } else { "arbiter" }
}

// A contract's text can't break a line of the report, or control the terminal.
pub fn quoted(text: Str) -> Text { printf.replace_control_chars(json.quote(text)) }
