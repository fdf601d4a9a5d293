import ./round { clued, dealt, half_locked, scored }

const head_words: List<Text> = ["kite", "moon", "owl", "T-shirt", "drum"]
const belly_words: List<Text> = ["café", "river", "boot", "cheese", "piano"]

test "the giver sees both lists and their targets, but no ranking" {
  seen = seen_by(half_locked(1), "ann")
  expect seen.head
    == SeenHand { guesser_id: "bo", is_locked: true, words: head_words, target: "moon" }
  expect seen.belly
    == SeenHand { guesser_id: "cy", is_locked: false, words: belly_words, target: "cheese" }
  expect seen.role is :giver and seen.explanation == "Both have holes."
}

test "a guesser sees only their own list, even if the round is called off" {
  round = each(dealt(), clued(), half_locked(1), half_locked(1).called_off())
  seen = seen_by(round, "cy")
  expect seen.belly == SeenHand { guesser_id: "cy", is_locked: false, words: belly_words }
  expect seen.head == SeenHand { guesser_id: "bo", is_locked: round.head.ranking is not none }
  expect seen.role is :belly and seen.explanation is none and seen.points is none
}

test "a guesser who has locked sees their ranking, but not how good it was" {
  seen = seen_by(half_locked(1), "bo")
  expect seen.head.ranking?.first() == "moon" and seen.head.rank is none
  expect seen.head.target is none and seen.belly.words is none
}

test "the audience sees the clue and neither list" {
  seen = seen_by(clued(), "di")
  expect seen.role is :audience and seen.clue == "crater"
  expect seen.head.words is none and seen.belly.words is none
}

test "everyone sees it all once both rankings are locked" {
  seen = seen_by(scored(1, 3), each("ann", "bo", "cy", "di"))
  expect seen.head.words == head_words and seen.belly.words == belly_words
  expect seen.head.ranking == ["moon", "kite", "owl", "T-shirt", "drum"]
  expect seen.belly.ranking == ["café", "river", "cheese", "boot", "piano"]
  expect (seen.head.rank, seen.belly.rank, seen.points) == (some(1), some(3), some(2))
  expect seen.explanation == "Both have holes."
}
