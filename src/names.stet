// How scripts and reports name things.
import json
import ./tokens { Node, Side }

pub table of_side(side: Side) -> Str {
  :initiator => "alice"
  :responder => "bob"
}

pub fn of_node(node: Node) -> Str {
  if node is :party(side) { of_side(side) } else { "arbiter" }
}

// Writes a text as a script could, so that it can be read back exactly, but can't break a line of
// the report or control the terminal.
pub fn quoted(text: Str) -> Text {
  var shown = ""
  for char in json.quote(text).chars {
    if char.is_unsafe_to_print() {
      for unit in "{char}".to_utf16() { shown.add("\\u{Int(unit).hex(4)}") }
    } else {
      shown.push_char(char)
    }
  }

  shown
}
