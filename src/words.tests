test "a clue can be a word in any alphabet" {
  expect SingleWord.of(each("moon", "Café", "R2D2", "1984", "月", "नमस्ते", "Straße")) is not none
}

test "a clue can't be blank, long, or two words in disguise" {
  expect SingleWord.of(each("", " ", "\u{301}", "🌙", "a".repeat(25))) is none
  gap = each(" ", "-", "_", "/", ".", "'", "\n", "\u{a0}", "\u{200b}", "\u{3164}", "\u{fe0f}")
  expect SingleWord.of("hot{gap}dog") is none
}

test "a word of the pool may have hyphens and apostrophes, but needs letters too" {
  expect Word.of(each("yo-yo", "o'clock", "o’clock", "a".repeat(24))) is not none
  expect Word.of(each("--", "ice cream", "what?", "a".repeat(25))) is none
}

test "capitals, accents, width and punctuation don't make a different word" {
  expect are_same("cafe", each("CAFE", "Café", "cafe\u{301}", "ｃａｆｅ", "𝐜𝐚𝐟𝐞"))
  expect are_same("T-shirt", "tshirt") and are_same("o’clock", "oclock")
  expect are_same("Straße", "STRASSE") and are_same("İzmir", "izmir")
}

test "a longer or shorter word is a different one" {
  expect not are_same("cat", each("cats", "education", "ca", "cut"))
  expect not are_same("कम", "काम")
}

expect split(" owl,kite;  yo-yo\r\nmoon\u{a0}sun,, ") == ["owl", "kite", "yo-yo", "moon", "sun"]
expect split(" ,\n").is_empty()
