// Adds up a game's rounds. No total is saved, so none can disagree with the rounds.
import ../share/round_state { SeenHand, Sight }

// One player's record. Only the rounds that were scored count.
pub data Tally {
  points: Int,
  rounds: Int,
  clues: Int,
  clue_points: Int,
  // The guesses that had the target first, however the other half did.
  bullseyes: Int,
}

pub fn tally(rounds: [Sight], player_id: Str) -> Tally {
  // Each of the trio gets the round's points, and nobody else does.
  claim result.points
    == rounds.sum(round => if is_in_trio(round, player_id) { round.points else 0 } else { 0 })

  scored = rounds.filter(round => round.points is not none and round.has_player(player_id))
  given = scored.filter(round => round.giver_id == player_id)
  Tally {
    points: total(scored),
    rounds: scored.size,
    clues: given.size,
    clue_points: total(given),
    bullseyes: scored.count(
      round => is_bullseye(round.head, player_id) or is_bullseye(round.belly, player_id)
    ),
  }
}

spec fn is_in_trio(round: Sight, id: Str) -> Bool {
  round.giver_id == id or round.head.guesser_id == id or round.belly.guesser_id == id
}

fn is_bullseye(hand: SeenHand, player_id: Str) -> Bool {
  hand.guesser_id == player_id and hand.rank == 1
}

fn total(rounds: [Sight]) -> Int { rounds.sum(round => round.points else 0) }

// What everyone has scored together. Each round counts once.
pub data GroupScore { points: Int, possible: Int, rounds: Int, perfect_rounds: Int }

const best_round = 4

pub fn group_score(rounds: [Sight]) -> GroupScore {
  claim result.points == rounds.sum(round => round.points else 0)

  scored = rounds.count(round => round.points is not none)
  GroupScore {
    points: total(rounds),
    possible: scored * best_round,
    rounds: scored,
    perfect_rounds: rounds.count(round => round.points == best_round),
  }
}
