// Finds the laps among a game's rounds, and adds each one up.
import ../share/round_state { Sight }
import ./scores { GroupScore }

// What one player scored in a lap.
pub data Share { key id: Text, points: Int }

// `first` and `last` are the numbers of its rounds.
pub data Lap { key number: Int, first: Int, last: Int, score: GroupScore, shares: List<Share> }

// The oldest comes first.
pub fn in_game(history: [Sight]) -> List<Lap> {
  claim every lap in result { lap.adds_up(history) }

  var found = List<Lap>()
  for index, seen in history {
    if seen.lap_start == index + 1 { found.push(Lap(history, found.size + 1, index + 1)) }
  }

  found
}

fn Lap.new(history: [Sight], number: Int, first: Int) -> Lap {
  claim result.adds_up(history)

  rounds = history.filter(seen => seen.lap_start == first)
  Lap {
    number,
    first,
    last: first + rounds.size - 1,
    score: scores.group_score(rounds),
    // Each of its players gives once.
    shares: rounds.map(seen => Share {
      id: seen.giver_id,
      points: scores.tally(rounds, seen.giver_id).points,
    }),
  }
}

// Its total and each player's points come from all of its own rounds, and no others.
pub spec fn Lap.adds_up(self, history: [Sight]) -> Bool {
  rounds = history.filter(seen => seen.lap_start == @first)
  @score.points == rounds.sum(seen => seen.points else 0) and every share in @shares {
    share.points
      == rounds.sum(seen => if seen.has_player(share.id) { seen.points else 0 } else { 0 })
  }
}
