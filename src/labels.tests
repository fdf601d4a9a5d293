import ./visible { chars_with }

test "a number is skipped if someone has it in their own name" {
  expect numbered(["Bo (2)", "Bo", "BO", "Cy", "bo"]) == ["Bo (2)", "Bo", "BO (3)", "Cy", "bo (4)"]
}

test "spaces and characters that aren't drawn don't make a different name, but accents do" {
  twin = each("Jo  Ann", "Jo\u{a0}Ann", "Jo Ann\u{200b}", "\u{3164}jo ann")
  expect numbered(["Jo Ann", twin])[1] == "{twin} (2)"
  expect numbered(["Zoe", "Zoë", "Zoe\u{308}"]) == ["Zoe", "Zoë", "Zoe\u{308} (2)"]
}

test "no character that's drawn as a space, or not at all, makes a different name" {
  for c in chars_with("White_Space") + ['\u{2800}', '\u{13441}', '\u{13442}'] {
    labels = numbered(["Jo Ann", "Jo{c}Ann", "{c}Jo {c}Ann{c}", "JoAnn"])
    expect labels[1].ends_with(" (2)") and labels[2].ends_with(" (3)") and labels[3] == "JoAnn"
  }

  for c in chars_with("Default_Ignorable_Code_Point") {
    expect numbered(["Bo", "{c}B{c}o{c}"])[1].ends_with(" (2)")
  }
}

// ## Direction

const controls = chars_with("Bidi_Control")

// Unicode's paragraph separators, each of which ends an isolate early.
const breaks: List<Char> = ['\n', '\r', '\u{1c}', '\u{1d}', '\u{1e}', '\u{85}', '\u{2029}']

// The scripts in use today that run from right to left, and two old ones.
const leftward_scripts: List<unicode.Script> = [
  :adlam, :arabic, :garay, :hanifi_rohingya, :hebrew, :mandaic, :mende_kikakui, :nko, :old_turkic,
  :phoenician, :samaritan, :syriac, :thaana, :yezidi,
]

// By Unicode's rules for direction, text can't reorder what's around it if it has no controls, and
// either has nothing that runs from right to left or is all inside one isolate.
fn keeps_to_itself(label: Str) -> Bool {
  if label.strip_prefix("\u{2068}")?.strip_suffix("\u{2069}") is some(inside) {
    return not inside.chars.any(c => controls.has(c) or breaks.has(c))
  }

  not label.chars.any(c => controls.has(c) or leftward_scripts.has(unicode.script(c)))
}

// Persian and emoji are spelled with the two joiners.
const letters: List<Char> = ['B', 'o', '7', '(', 'ד', 'ع', '٣', '𞤀', '🦊', '\u{200c}', '\u{200d}']

type Piece = letter(u8) | control(u8) | paragraph_break(u8)

fn Piece.char(self) -> Char {
  match self {
    :letter(n) => letters[n % letters.size]
    :control(n) => controls[n % controls.size]
    :paragraph_break(n) => breaks[n % breaks.size]
  }
}

fn spelling(text: Str) -> List<Char> { text.chars.filter(c => letters.has(c)) }

test "no label changes how the words around it read, or loses a letter" (pieces: List<Piece>) {
  name = pieces.map(piece => "{piece.char()}").join("")
  labels = numbered([name, name])
  expect labels.all(keeps_to_itself) and spelling(labels[0]) == spelling(name)

  plain = pieces.filter(piece => piece is not :control(_)).map(piece => "{piece.char()}").join("")
  expect labels == numbered([plain, plain])
}

test "that goes for every character of every right-to-left script" {
  for script in leftward_scripts {
    for c in chars_with("Script={script.label}") { expect keeps_to_itself(numbered(["A{c}"])[0]) }
  }
}
