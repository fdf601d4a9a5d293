// One round: its two lists, the moves that its trio can make, and what it scores.
import calls
import ../share/round_state { Stage }
import ./words { SingleWord, Word }

pub const list_size = 5

// One guesser's half of a round. `ranking` is none until they lock it, and has their best guess
// first.
pub data Hand { guesser_id: Text, words: List<Word>, target: Word, ranking: List<Text>? = none }
  where words.size == list_size
    and words.has(target)
    and (if ranking is some(order) { ranks_all(order, words) } else { true })

pub type Explanation = Text where it.char_count() <= 200, "Keep your explanation to 200 characters."

// The explanation is for the reveal, and may be empty.
pub data Clue { word: SingleWord, explanation: Explanation = "" }

pub data Round {
  giver_id: Text,
  head: Hand,
  belly: Hand,
  clue: Clue? = none,
  is_called_off: Bool = false,
  // The number of its lap's first round, or none if it was dealt by itself.
  lap_start: Int? = none,
}
  where are_three(giver_id, head.guesser_id, belly.guesser_id)
    and are_different(head.words + belly.words)
    and (clue is not none or (head.ranking is none and belly.ranking is none))
    and (not is_called_off or head.ranking is none or belly.ranking is none)

fn are_three(a: Str, b: Str, c: Str) -> Bool { a != b and a != c and b != c }

fn are_different(listed: [Word]) -> Bool {
  listed.all(word => listed.count(other => other == word) == 1)
}

fn ranks_all(order: [Text], listed: [Word]) -> Bool {
  order.size == listed.size and listed.all(word => order.has(word))
}

pub fn Round.stage(self) -> Stage {
  claim (result is :scored) == (@head.ranking is not none and @belly.ranking is not none)
  claim (result is :called_off) == @is_called_off
  claim (result is :awaiting_clue) == (@clue is none and not @is_called_off)

  if @is_called_off { return :called_off }
  if @clue is none { return :awaiting_clue }
  if @head.ranking is none or @belly.ranking is none { :ranking } else { :scored }
}

// The saved data's rules rest on this too, so only its claim would notice a mistake in it.
pub fn Round.is_over(self) -> Bool {
  claim result == (@is_called_off or (@head.ranking is not none and @belly.ranking is not none))

  @stage() is :scored | :called_off
}

pub fn Round.has_player(self, id: Str) -> Bool {
  id == @giver_id or id == @head.guesser_id or id == @belly.guesser_id
}

// ## Scoring

// Where the guesser put the target, counting from 1.
pub fn Hand.rank(self) -> Int? {
  claim (result is none) == (@ranking is none)
  claim if result is some(rank) and @ranking is some(order) {
    1 <= rank <= 5 and order[rank - 1] == @target
  }

  order = try @ranking
  1 + (order.find(@target) else panic("a ranking has every word"))
}

pub fn Round.points(self) -> Int? {
  claim (result is none) == (@head.ranking is none or @belly.ranking is none)
  claim if result is some(points) and @head.rank() is some(head) and @belly.rank() is some(belly) {
    points == 5 - max(head, belly)
  }

  // A round never costs points, and a perfect half never makes up for the other.
  claim if result is some(points) { 0 <= points <= 4 }
  claim if result == 4 {
    @head.ranking?.first() == @head.target and @belly.ranking?.first() == @belly.target
  }

  list_size - max(try @head.rank(), try @belly.rank())
}

// ## Moves

spec fn Round.is_fair_clue(self, clue: Str) -> Bool {
  (every word in @head.words { not words.are_too_close(word, clue) })
    and (every word in @belly.words { not words.are_too_close(word, clue) })
}

fn Round.check_fair_clue(self, clue: Str) {
  claim succeeds == @is_fair_clue(clue)

  listed = @head.words + @belly.words
  if listed.first_where(word => words.are_same(word, clue)) is some(same) {
    fail calls.invalid("“{same}” is on a list, so it can't be your clue.", field: "word")
  }

  if listed.first_where(word => words.are_too_close(word, clue)) is some(close) {
    fail calls.invalid(
      "“{close}” is on a list, so your clue can't begin with it, or be the start of it.",
      field: "word",
    )
  }
}

pub fn Round.with_clue(self, user_id: Str, clue: Clue) -> Round {
  claim succeeds
    == (user_id == @giver_id and @stage() is :awaiting_clue and @is_fair_clue(clue.word))
  claim if succeeds { result == Round { ..self, clue } }

  // This comes before the lists are looked at, or a guesser could try out words to find them.
  if user_id != @giver_id {
    fail calls.forbidden("Only this round's giver can give its clue.")
  }

  @check_not_called_off()
  if @clue is not none {
    fail calls.invalid("You've already given this round's clue.")
  }

  @check_fair_clue(clue.word)
  Round { ..self, clue }
}

pub fn Round.with_ranking(self, user_id: Str, order: [Text]) -> Round {
  claim succeeds
    == (@stage() is :ranking
      and ((user_id == @head.guesser_id and @head.accepts(order))
        or (user_id == @belly.guesser_id and @belly.accepts(order))))
  claim if succeeds and user_id == @head.guesser_id { result.head.ranking == order }
  claim if succeeds and user_id == @belly.guesser_id { result.belly.ranking == order }

  is_head = user_id == @head.guesser_id
  if not is_head and user_id != @belly.guesser_id {
    fail calls.forbidden("You aren't one of this round's guessers.")
  }

  @check_not_called_off()
  if @clue is none {
    fail calls.invalid("Wait for the clue before you lock your ranking.")
  }

  if is_head {
    Round { ..self, head: @head.locked(order) }
  } else {
    Round { ..self, belly: @belly.locked(order) }
  }
}

spec fn Hand.accepts(self, order: [Text]) -> Bool {
  @ranking is none and order.size == 5 and every word in @words { order.has(word) }
}

fn Hand.locked(self, order: [Text]) -> Hand {
  claim succeeds == @accepts(order)
  claim if succeeds { result == Hand { ..self, ranking: copy order } }

  if @ranking is not none { fail calls.invalid("Your ranking is already locked.") }
  if not ranks_all(order, @words) { fail calls.invalid("Rank each of your five words once.") }
  Hand { ..self, ranking: copy order }
}

pub fn Round.called_off(self) -> Round {
  if @stage() is :scored { fail calls.invalid("That round has already been scored.") }
  Round { ..self, is_called_off: true }
}

fn Round.check_not_called_off(self) {
  if @is_called_off { fail calls.invalid("That round has been called off.") }
}
