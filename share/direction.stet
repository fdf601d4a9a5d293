// Keeps a name from changing which way any text runs, by Unicode's rules for direction (UAX #9).

pub fn without_controls(name: Str) -> Text {
  var kept = ""
  for c in name.chars {
    if not is_control(c) { kept.push_char(c) }
  }

  kept
}

// Text that can go in any sentence. If some of it runs from right to left, it's put in an isolate,
// where it takes the direction of its first letter and doesn't pull in its neighbors.
pub fn contained(name: Str) -> Text {
  plain = without_controls(name)
  if not plain.chars.any(is_right_to_left) { return plain }

  // A paragraph's end would close the isolate early.
  var inside = ""
  for c in plain.chars {
    inside.push_char(if ends_paragraph(c) { ' ' } else { c })
  }

  "\u{2068}{inside}\u{2069}"
}

// The marks, embeddings, overrides and isolates.
fn is_control(c: Char) -> Bool {
  c is '\u{61c}' | '\u{200e}' | '\u{200f}' | '\u{202a}'..='\u{202e}' | '\u{2066}'..='\u{2069}'
}

// The blocks that Unicode sets aside for such scripts.
fn is_right_to_left(c: Char) -> Bool {
  c is '\u{590}'..='\u{8ff}' | '\u{fb1d}'..='\u{fdff}' | '\u{fe70}'..='\u{fefe}'
    or c is '\u{10800}'..='\u{10fff}' | '\u{1e800}'..='\u{1efff}'
}

fn ends_paragraph(c: Char) -> Bool {
  c is '\n' | '\r' | '\u{1c}'..='\u{1e}' | '\u{85}' | '\u{2029}'
}
