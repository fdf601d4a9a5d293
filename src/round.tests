// Ann gives the clue, Bo's target is "moon", and Cy's is "cheese".
pub fn dealt() -> Round {
  head_words: List<Word> = ["kite", "moon", "owl", "T-shirt", "drum"]
  belly_words: List<Word> = ["café", "river", "boot", "cheese", "piano"]
  Round {
    giver_id: "ann",
    head: Hand { guesser_id: "bo", words: head_words, target: "moon" },
    belly: Hand { guesser_id: "cy", words: belly_words, target: "cheese" },
  }
}

pub fn clued() -> Round {
  dealt().with_clue("ann", Clue { word: "crater", explanation: "Both have holes." })
}

// A ranking of the hand's words that has its target at `rank`.
pub fn with_target_at(hand: Hand, rank: Int) -> List<Text> {
  var order = List<Text>()
  for word in hand.words {
    if word != hand.target { order.push(word) }
  }

  order.insert(rank - 1, hand.target)
  order
}

pub fn half_locked(head_rank: Int) -> Round {
  clued().with_ranking("bo", with_target_at(dealt().head, head_rank))
}

pub fn scored(head_rank: Int, belly_rank: Int) -> Round {
  half_locked(head_rank).with_ranking("cy", with_target_at(dealt().belly, belly_rank))
}

test "a trio scores only as well as its weaker half" {
  expected = [[4, 3, 2, 1, 0], [3, 3, 2, 1, 0], [2, 2, 2, 1, 0], [1, 1, 1, 1, 0], [0, 0, 0, 0, 0]]
  (head, belly) = (each(1..=5), each(1..=5))
  expect scored(head, belly).points() == expected[head - 1][belly - 1]
}

test "a round has no score until both rankings are locked" {
  expect dealt().stage() is :awaiting_clue and half_locked(1).stage() is :ranking
  expect half_locked(1).points() is none and half_locked(1).called_off().points() is none
}

test "a clue that matches a word on either list is refused, target or not" {
  word: SingleWord = each("moon", "CHEESE", "Kite", "piano", "cafe", "tshirt")
  expect dealt().with_clue("ann", Clue { word }) fails e and e.message.contains("is on a list")
}

test "a listed word is still refused with a rare accent, or an apostrophe that counts as a letter" {
  word: SingleWord = each("moon\u{1dc4}", "che\u{20d7}ese", "ki\u{5c4}te", "Tʼshirt", "ʻowl")
  expect dealt().with_clue("ann", Clue { word }) fails e and e.message.contains("is on a list")
}

// A round with these ten words, whose targets are the second and the sixth.
pub fn dealt_from(listed: [Word]) -> Round {
  Round {
    giver_id: "ann",
    head: Hand { guesser_id: "bo", words: copy listed[..5], target: listed[1] },
    belly: Hand { guesser_id: "cy", words: copy listed[5..], target: listed[5] },
  }
}

pub const camping: List<Word> = [
  "volcano", "beach", "sunflower", "ox", "yo-yo", "elephant", "cat", "ring", "moon", "tent",
]

test "a clue that begins with a listed word, or is the start of one, is refused by that word's name" {
  (word, listed) = each(
    ("Volcanos", "volcano"),
    ("beachElephant", "beach"),
    ("sun", "sunflower"),
    ("cáts", "cat"),
    ("yoyos", "yo-yo"),
    ("OX", "ox"),
  )
  expect dealt_from(camping).with_clue("ann", Clue { word: SingleWord(word) }) fails e
    and e.message.starts_with("“{listed}” is on a list")
}

test "a clue that's only like a listed word is accepted" {
  word: SingleWord = each("volcanic", "flower", "su", "oxen", "education", "soaring", "23")
  expect dealt_from(camping).with_clue("ann", Clue { word }) succeeds
}

// Each of these counts as one letter or digit, whatever its bytes and marks, and is written in two
// ways that make no difference.
table Letter | plain: Str | fancy: Str {
  a          | "a"        | "Á"
  e          | "e"        | "e\u{301}"
  seven      | "7"        | "７"
  ya         | "я"        | "Я"
  gi         | "ぎ"       | "き\u{3099}"
  han        | "한"       | "\u{1112}\u{1161}\u{11ab}"
  ko         | "को"       | "कोʼ"
}

type Letters = List<Letter> where it.size <= 4

test "a clue is refused just if it's a listed word, or the shorter starts the longer and has 3 letters" (
  shared: Letters,
  listed_end: Letters,
  clue_end: Letters,
  place: u8,
  joiner: Bool,
) {
  (listed, clue) = (shared + listed_end, shared + clue_end)
  shorter = min(listed.size, clue.size)
  if shorter == 0 { return }
  is_giveaway = listed == clue or (shorter >= 3 and listed[..shorter] == clue[..shorter])

  var ten: List<Word> = copy camping[..9]
  spelling = Word(listed.map(letter => Text(letter.plain)).join(if joiner { "-" } else { "" }))
  ten.insert(Int(place % 10), spelling)
  word = SingleWord(clue.map(letter => Text(letter.fancy)).join(""))
  if is_giveaway {
    expect dealt_from(ten).with_clue("ann", Clue { word }) fails e
      and e.message.starts_with("“{spelling}” is on a list")
  } else {
    expect dealt_from(ten).with_clue("ann", Clue { word }) succeeds
  }
}

test "only the giver gives the clue, and only once" {
  expect dealt().with_clue(each("bo", "di"), Clue { word: "cheese" }) fails e
    and e.message == "Only this round's giver can give its clue."
  expect clued().with_clue("ann", Clue { word: "holes" }) fails e
    and e.message == "You've already given this round's clue."
}

test "a ranking has each of the guesser's own words once" {
  orders: List<List<Text>> = [
    [],
    ["moon", "kite", "owl", "drum"],
    ["moon", "moon", "moon", "moon", "moon"],
    ["moon", "kite", "owl", "drum", "cheese"],
    ["moon", "kite", "owl", "drum", "T-shirt", "moon"],
    with_target_at(dealt().belly, 1),
  ]
  expect clued().with_ranking("bo", orders[each(0..6)]) fails e
    and e.message == "Rank each of your five words once."
}

test "a ranking is locked once, by its guesser, after the clue" {
  order = with_target_at(dealt().head, 1)
  expect dealt().with_ranking("bo", order) fails e and e.message.contains("Wait for the clue")
  expect clued().with_ranking(each("ann", "di"), order) fails e and e.kind is :forbidden
  expect half_locked(5).with_ranking("bo", order) fails e and e.message.contains("already locked")
}

test "a round that's called off takes no more moves, and a scored one can't be called off" {
  expect dealt().called_off().with_clue("ann", Clue { word: "holes" }) fails e
    and e.message == "That round has been called off."
  expect clued().called_off().with_ranking("bo", with_target_at(dealt().head, 1)) fails e
    and e.message == "That round has been called off."
  expect scored(5, 5).called_off() fails e and e.message == "That round has already been scored."
}
