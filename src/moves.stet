// Makes a player's move in a saved round. `make_move` can look inside the round, as main.stet
// claims, so it returns nothing, and secrecy.stet proves that its refusals give nothing away.
import calls { CallError }
import server/private_rows { Private }
import ../share/round_state { Sight }
import ./access { Player, saved_round, saved_sight }
import ./round { Clue, Round }
import ./state { State }

pub type Move = give_clue(Clue) | lock(List<Text>) | call_off

pub fn make_move(edit db: State, player: Player, number: Int, move: Move) {
  spec expected = refusal_of(saved_round(old db, player.game_id, number), player, move)
  claim if fails refusal { expected == refusal } else { expected is none }
  claim identical(db, State { ..old db, rounds: db.rounds })
  claim db.rounds.differs_only_at(old db.rounds, (player.game_id, number))
  claim if succeeds { has_moved(old db, db, player, number, move) }

  stored = db.rounds.get((player.game_id, number)) else fail not_dealt()
  current =
    stored.read(private_rows.read_as(player.game_id)) else panic("a round's owner is its game")
  next = after_move(current, player, move)
  db.rounds.put((player.game_id, number), Private(player.game_id, next))
}

// Calls off each round that's in play, if it passes the test.
pub fn call_off_each(edit db: State, player: Player, is_chosen: fn(Sight) -> Bool) {
  // It's only refused for a round that the player has no right to call off.
  claim if fails {
    player.id != player.game.host_id
      and any seen: Sight { is_chosen(seen) and not seen.has_player(player.id) }
  }

  history = access.sights(db, player)
  for index, seen in history {
    // The proofs of rules.stet follow a leaver, a removal and a lap's end through this loop, and
    // know only what this says of the rounds that it has changed.
    invariant only_calls_off(old db, db, player, history, index, is_chosen)

    if seen.is_in_play() and is_chosen(seen) { make_move(edit db, player, index + 1, :call_off) }
  }
}

fn after_move(current: Round, player: Player, move: Move) -> Round {
  claim never panics
  claim if succeeds { is_move(current, result, player, move) }

  match move {
    :give_clue(clue) => current.with_clue(player.id, clue)
    :lock(ranking) => current.with_ranking(player.id, ranking)
    :call_off if player.is_host() or current.has_player(player.id) => current.called_off()
    :call_off => fail calls.forbidden("Only the host or one of its trio can call a round off.")
  }
}

fn not_dealt() -> CallError { calls.not_found("That round hasn't been dealt.") }

// ## For claims

// The chosen rounds in play among the first `count` have been called off, and nothing else differs.
spec fn only_calls_off(
  before: State,
  after: State,
  player: Player,
  history: [Sight],
  count: Int,
  is_chosen: fn(Sight) -> Bool,
) -> Bool {
  identical(after, State { ..before, rounds: after.rounds })
    and after.rounds.count_in(:under(player.game_id)) == history.size
    and every key: (Text, Int) {
      if key.0 == player.game_id
          and 1 <= key.1 <= count
          and history[key.1 - 1].is_in_play()
          and is_chosen(history[key.1 - 1]) {
        has_moved(before, after, player, key.1, :call_off)
      } else {
        identical(after.rounds.row(key), before.rounds.row(key))
      }
    }
}

spec fn has_moved(before: State, after: State, player: Player, number: Int, move: Move) -> Bool {
  saved_round(before, player.game_id, number) is some(was)
    and after.rounds.row((player.game_id, number))?.owner == player.game_id
    and saved_round(after, player.game_id, number) is some(now)
    and is_move(was, now, player, move)
}

// Whether the player may make this move, and `now` has that move and no other change.
spec fn is_move(was: Round, now: Round, player: Player, move: Move) -> Bool {
  match move {
    :give_clue(clue) => was.with_clue(player.id, clue) returns made and now == made
    :lock(order) => was.with_ranking(player.id, order) returns made and now == made
    :call_off => (player.id == player.game.host_id or was.has_player(player.id))
      and was.stage() is not :scored
      and now == Round { ..was, is_called_off: true }
  }
}

// What the player is told if the move is refused, or none if it isn't.
pub spec fn refusal_of(saved: Round?, player: Player, move: Move) -> CallError? {
  opaque

  current = saved else return not_dealt()
  _ = after_move(current, player, move) catch refusal { return refusal }
  none
}
