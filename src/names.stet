// How scripts and reports name things.
import json
import ./tokens { Node, Side }

pub table of_side(side: Side) -> Str {
  :initiator => "alice"
  :responder => "bob"
}

pub fn of_node(node: Node) -> Str {
  if node is :party(side) { of_side(side) } else { "arbiter" }
}

// Writes a text as a script could, so that it can be read back exactly, but can't break a line of
// the report, control the terminal or hide a character that `is_unseen` lists.
pub fn quoted(text: Str) -> Text {
  var shown = ""
  for char in json.quote(text).chars {
    // Most of a text is plain ASCII, and a long one may be quoted thousands of times.
    if char is not ' '..='~' and (char.is_unsafe_to_print() or is_unseen(char)) {
      for unit in "{char}".to_utf16() { shown.add("\\u{Int(unit).hex(4)}") }
    } else {
      shown.push_char(char)
    }
  }

  shown
}

// These show as nothing, or as a plain space. README.md lists them in this order.
fn is_unseen(char: Char) -> Bool {
  Int(char) is 0xa0 | 0xad | 0x34f | 0x1680 | 0x180e | 0x2000..=0x200d | 0x202f | 0x205f..=0x206f
    or Int(char) is 0x3000 | 0x3164 | 0xfe00..=0xfe0f | 0xfeff | 0xe0000..=0xe01ef
}
