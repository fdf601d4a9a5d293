// The codes that let people into a game. They look like K7QM-2X9D-4HTP, to be read aloud.

// This leaves out the letters and digits that are easily taken for one another.
const alphabet = "23456789ABCDEFGHJKMNPQRSTUVWXYZ"

// Nothing limits how fast codes can be tried, so only their length keeps strangers out.
pub fn random_code() -> Text { "{random_group()}-{random_group()}-{random_group()}" }

fn random_group() -> Text {
  var group = ""
  for _ in 0..4 { group.push_char(Char(alphabet[Random.below(alphabet.size)])) }
  group
}

// Codes are looked up by this, so capitals, spaces and hyphens don't matter.
pub fn key(code: Str) -> Text { code.replace("-", "").replace(" ", "").upper_ascii() }

expect key(" k7qm 2x9d") == key("K7QM-2X9D")
