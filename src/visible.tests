test "one letter, digit or emoji is enough, whatever is around it" {
  seen = each(
    "a",
    "Я",
    "李",
    "ع",
    "7",
    "٣",
    "🦊",
    "❤\u{fe0f}",
    "🇫🇷",
    "👩\u{200d}🚀",
    "#\u{fe0f}\u{20e3}",
  )
  expect is_readable(seen) and is_readable("\u{3164}{seen}!")
}

test "blanks, marks and punctuation aren't" {
  blank = each("", "\u{3164}", "\u{115f}\u{1160}", "\u{ffa0}", "\u{2800}", "\u{13441}", "\u{1d159}")
  expect not is_readable(
    "{blank}{each("", "\u{a0}", "\u{301}", "\u{20e3}", "#", "*", "?!", "-_-")}"
  )
}

// The proof takes `is_readable` on trust, so this tries it on every character.
test "no space, mark, control or unassigned character passes for a name, and every emoji does" {
  for kind in ["Z", "M", "C", "Default_Ignorable_Code_Point"] {
    expect chars_with(kind).all(c => not is_readable("{c}"))
  }

  emoji = chars_with("Emoji_Presentation")
  expect emoji.size > 1000 and emoji.all(c => is_readable("{c}"))
}

pub fn chars_with(property: Str) -> List<Char> {
  var found = List<Char>()
  for range in (unicode.property_ranges(property) else panic("no such property")).chunks(2) {
    for code in range[0]..=range[1] {
      if Char.of(code) is some(c) { found.push(c) }
    }
  }

  found
}
