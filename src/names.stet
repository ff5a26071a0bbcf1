// How scripts and reports name things.
import json
import ./tokens { Node, Side }

pub table of_side(side: Side) -> Str {
  :initiator => "alice"
  :responder => "bob"
}

pub fn of_node(node: Node) -> Str {
  if node is :party(side) { of_side(side) } else { "arbiter" }
}

// Writes a text as a script could, so that it can be read back exactly, but can't break a line of
// the report, control the terminal or hide a difference from another text.
pub fn quoted(text: Str) -> Text {
  var shown = ""
  for char in json.quote(text).chars {
    if char.is_unsafe_to_print() or is_unseen(char) {
      for unit in "{char}".to_utf16() { shown.add("\\u{Int(unit).hex(4)}") }
    } else {
      shown.push_char(char)
    }
  }

  shown
}

// These show as nothing, or as a plain space.
table is_unseen(char: Char) -> Bool {
  '\u{a0}' or '\u{1680}' or '\u{202f}' or '\u{3000}' => true  // spaces
  '\u{2000}'..='\u{200d}'   => true  // more spaces, and joiners
  '\u{205f}'..='\u{206f}'   => true  // a space, and format controls
  '\u{ad}' or '\u{34f}' or '\u{180e}' or '\u{3164}' or '\u{feff}' => true  // fillers and hints
  '\u{fe00}'..='\u{fe0f}'   => true  // variation selectors
  '\u{e0000}'..='\u{e01ef}' => true  // tags, and more selectors
  else                      => false
}
