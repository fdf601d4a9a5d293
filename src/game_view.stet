// All that one player may see of a game. It's a single query, so that a screen's parts always
// agree.
import server/backend { User }
import ../share/round_state { Sight }
import ./access
import ./labels { Label, Labels }
import ./laps { Lap }
import ./rounds
import ./scores { GroupScore, Tally }
import ./state { State }

pub data SeatView { key id: Text, name: Label, is_host: Bool, is_you: Bool, is_sitting_out: Bool }

pub data Standing { key id: Text, name: Label, has_left: Bool, tally: Tally }

pub data GameView {
  id: Text,
  name: Text,
  code: Text,
  host_name: Label,
  is_host: Bool,
  is_finished: Bool,
  has_rematch: Bool,
  rematch_code: Text?,  // if they may join it, or have
  seats: List<SeatView>,
  standings: List<Standing>,
  pool_size: Int,
  rounds: List<Sight>,  // oldest first
  laps: List<Lap>,      // oldest first
  score: GroupScore,
  is_your_turn: Bool,
  deal_refusal: Text?,
  lap_refusal: Text?,
  names: Map<Text, Label>,  // by user id, for everyone in `rounds`
}

export query show(user: User, db: State, id: Text) -> GameView {
  claim succeeds == access.is_in_game(db, id, user.id)

  // It has each of this game's rounds, as the one who asked may see it.
  claim if succeeds { result.rounds.size == db.rounds.count_in(:under(id)) }
  claim if succeeds {
    every index, seen in result.rounds { access.saved_sight(db, id, index + 1, user.id) == seen }
  }

  // The totals are for those rounds.
  claim if succeeds { result.score == scores.group_score(result.rounds) }
  claim if succeeds {
    every row in result.standings { row.tally == scores.tally(result.rounds, row.id) }
  }

  claim if succeeds {
    every lap in result.laps { lap.adds_up(result.rounds) }
  }

  // Everyone who was in a scored round is in the standings, and is marked just if they've left.
  claim if succeeds { lists_all_who_scored(result.standings, result.rounds) }
  claim if succeeds {
    every row in result.standings { row.has_left != access.is_in_game(db, id, row.id) }
  }

  // An old game doesn't hand a rematch's new code to someone who has been removed from that.
  claim if succeeds and result.rematch_code is some(code) {
    db.games.row(id)?.rematch_code == code or any other_id: Text {
      access.is_in_game(db, other_id, user.id) and db.games.row(other_id)?.code == code
    }
  }

  player = access.viewer(db, user, id)
  sights = access.sights(db, player)
  dealt_ids = dealt_in(sights)
  known = Labels(db, player, others: dealt_ids)
  GameView {
    id,
    name: player.game.name,
    code: player.game.code,
    host_name: labels.of_host(db, player.game),
    is_host: player.is_host(),
    is_finished: player.game.is_finished,
    has_rematch: access.rematch(db, player) is not none,
    rematch_code: access.rematch_code(db, player),
    seats: seat_views(db, player, known),
    standings: standings(db, player, sights, known),
    pool_size: access.pool_size(db, player),
    rounds: sights,
    laps: laps.in_game(sights),
    score: scores.group_score(sights),
    is_your_turn: sights.any(seen => seen.is_your_turn()),
    deal_refusal: rounds.deal_refusal(db, player, sights, :single),
    lap_refusal: rounds.deal_refusal(db, player, sights, :lap),
    names: Map.of(dealt_ids, who => (who, known.of(who))),
  }
}

fn seat_views(db: State, player: access.Player, known: Labels) -> List<SeatView> {
  access.seats(db, player).map(((id, seat)) => SeatView {
    id,
    name: known.of(id),
    is_host: id == player.game.host_id,
    is_you: id == player.id,
    is_sitting_out: seat.is_sitting_out,
  })
}

// Today's players, and then anyone else who was in a scored round.
fn standings(db: State, player: access.Player, sights: [Sight], known: Labels) -> List<Standing> {
  claim lists_all_who_scored(result, sights)

  seated = access.seats(db, player).map(((id, _)) => id)
  ids = Set.of(seated + dealt_in(sights.filter(seen => seen.points is not none))).keys()
  rows = ids.map(id => Standing {
    id,
    name: known.of(id),
    has_left: not db.seats.has((player.game_id, id)),
    tally: scores.tally(sights, id),
  })

  prove every seen in sights {
    every who: Text {
      if seen.points is not none and seen.has_player(who) { ids.has(who) }
    }
  }

  prove every who in ids {
    any row in rows { row.id == who }
  }

  rows
}

spec fn lists_all_who_scored(rows: [Standing], sights: [Sight]) -> Bool {
  every seen in sights {
    every who: Text {
      if seen.points is not none and seen.has_player(who) {
        any row in rows { row.id == who }
      }
    }
  }
}

// Each round's trio, so some people are listed many times.
fn dealt_in(sights: [Sight]) -> List<Text> {
  claim every seen in sights {
    every who: Text {
      if seen.has_player(who) { result.has(who) }
    }
  }

  sights.flat_map(seen => [seen.giver_id, seen.head.guesser_id, seen.belly.guesser_id])
}
