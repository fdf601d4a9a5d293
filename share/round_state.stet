// A round as one person sees it, and what follows from that. It's shared so that the server and the
// page go by the same answers. src/sight.stet makes a Sight, and decides what's in it.

pub type Stage = awaiting_clue | ranking | scored | called_off

pub type Role = giver | head | belly | audience

// Whatever is hidden is none.
pub data SeenHand {
  guesser_id: Text,
  is_locked: Bool,
  words: List<Text>? = none,
  target: Text? = none,
  ranking: List<Text>? = none,
  rank: Int? = none,
}

pub data Sight {
  role: Role,
  stage: Stage,
  giver_id: Text,
  head: SeenHand,
  belly: SeenHand,
  clue: Text?,
  explanation: Text?,
  points: Int?,
  lap_start: Int?,
}

pub fn Sight.is_in_play(self) -> Bool { @stage is :awaiting_clue | :ranking }

pub fn Sight.is_over(self) -> Bool { not @is_in_play() }

// Whether the round is waiting for the person who sees this.
pub fn Sight.is_your_turn(self) -> Bool {
  match (@stage, @role) {
    (:awaiting_clue, :giver) => true
    (:ranking, :head) => not @head.is_locked
    (:ranking, :belly) => not @belly.is_locked
    else => false
  }
}

pub fn Sight.has_player(self, id: Str) -> Bool {
  id == @giver_id or id == @head.guesser_id or id == @belly.guesser_id
}
