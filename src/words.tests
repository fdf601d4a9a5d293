test "a clue can be a word in any alphabet" {
  expect SingleWord.of(each("moon", "Café", "R2D2", "1984", "月", "नमस्ते", "Straße")) is not none
}

test "a clue can't be blank, long, or two words in disguise" {
  expect SingleWord.of(each("", " ", "\u{301}", "🌙", "a".repeat(25))) is none
  gap = each(" ", "-", "_", "/", ".", "'", "\n", "\u{a0}", "\u{200b}", "\u{3164}", "\u{fe0f}")
  expect SingleWord.of("hot{gap}dog") is none
}

test "a word of the pool may have hyphens and apostrophes, but needs letters too" {
  expect Word.of(each("yo-yo", "o'clock", "o’clock", "a".repeat(24))) is not none
  expect Word.of(each("--", "ice cream", "what?", "a".repeat(25))) is none
}

test "capitals, accents, width and punctuation don't make a different word" {
  expect are_same("cafe", each("CAFE", "Café", "cafe\u{301}", "ｃａｆｅ", "𝐜𝐚𝐟𝐞"))
  expect are_same("T-shirt", "tshirt") and are_same("o’clock", "oclock")
  expect are_same("Straße", "STRASSE") and are_same("İzmir", "izmir")
}

test "a longer or shorter word is a different one" {
  expect not are_same("cat", each("cats", "education", "ca", "cut"))
  expect not are_same("कम", "काम")
}

// ## Every character
// The proofs take `key` on trust, so these try it on all that a clue may have in it.

fn clue_chars(wanted: fn(Char) -> Bool) -> List<Char> {
  var found = List<Char>()
  for code in 0..0x110000 {
    if Char.of(code) is some(c) and wanted(c) and SingleWord.of("a{c}") is not none {
      found.push(c)
    }
  }

  found
}

// Returns those of `extras` that make a different word, at its start, in its middle or at its end.
fn disguises(front: Str, back: Str, extras: [Char]) -> List<Char> {
  extras.filter(c => {
    spellings = ["{c}{front}{back}", "{front}{c}{back}", "{front}{back}{c}"]
    not spellings.all(spelling => are_same("{front}{back}", spelling))
  })
}

test "no stray mark disguises a word in the Latin, Greek or Cyrillic alphabet, or a number" {
  (front, back) = each(("mo", "on"), ("CAF", "É"), ("λό", "γος"), ("ко", "т"), ("19", "84"))
  marks = clue_chars(c => unicode.mark_category(c) is not none)
  expect marks.size > 2000 and disguises(front, back, marks).size == 0
}

test "no letter that's written as an apostrophe or an accent disguises a word" {
  (front, back) = each(("o", "clock"), ("м", "ясо"), ("क", "म"), ("ね", "こ"))
  modifiers = clue_chars(c => unicode.category(c) is :modifier_letter and c < '\u{400}')
  ticks = modifiers.filter(c => unicode.script(c) is :common) + ['Ꞌ', 'ꞌ']
  expect ticks.has('ʼ') and disguises(front, back, ticks).size == 0
}

test "capitals never make a different word" {
  letters = clue_chars(unicode.is_letter)
  expect letters.all(c => are_same("{c}", unicode.upper("{c}")))
}

test "the marks that other scripts spell with still make a different word" {
  (one, other) = each(
    ("कल", "कील"),
    ("मां", "मा"),
    ("ไม่", "ไม้"),
    ("கல்", "கால்"),
    ("かき", "かぎ"),
    ("ビル", "ビール"),
    ("мой", "мои"),
  )
  expect not are_same(one, other)
}

expect split(" owl,kite;  yo-yo\r\nmoon\u{a0}sun,, ") == ["owl", "kite", "yo-yo", "moon", "sun"]
expect split(" ,\n").is_empty()
