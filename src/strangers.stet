// Proves that someone who isn't in a game can't see it, change it, or tell that it exists. Nothing
// calls this code.
import calls { CallError, Seen }
import server/backend { Change, Tx, User }
import ./access
import ./endings
import ./game_view
import ./players
import ./pool
import ./rounds
import ./state { State }
import ./word_packs { Pack }

// Every export that names a game by its id, with its other arguments. Add a case for each new one.
pub type Call =
  | show
  | list_words
  | add_words(typed: Text)
  | add_pack(Pack)
  | remove_word(Text)
  | remove_used_words(Seen<List<Text>>)
  | set_sitting_out(player_id: Text, is_sitting_out: Bool)
  | leave
  | remove_player(players.Removal)
  | deal(rounds.Deal)
  | give_clue(number: Int, word: Text, explanation: rounds.Explanation)
  | lock(number: Int, ranking: List<Text>)
  | call_off(number: Int)
  | call_off_lap(lap_start: Int)
  | finish
  | rematch(endings.Rematch)
  | delete

// They get the same refusal whatever they call, and whether or not there's such a game.
pub fn a_stranger_is_turned_away(
  edit db: State,
  edit tx: Tx,
  user: User,
  id: Text,
  call: Call,
) -> ProofOnly<Bool> fails nothing {
  claim result

  game_id = match call {
    :remove_player(change) => change.game_id
    :deal(change) => change.game_id
    :rematch(change) => change.game_id
    else => id
  }

  if tx.user_id != user.id or db.seats.has((game_id, user.id)) { return proof_only(true) }
  send(edit db, edit tx, user, id, call) catch failure {
    return proof_only(
      failure is CallError(refusal) and refusal == access.not_in_game() and identical(db, old db)
    )
  }

  proof_only(false)
}

fn send(edit db: State, edit tx: Tx, user: User, id: Text, call: Call) {
  match call {
    :show => _ = game_view.show(user, db, id)
    :list_words => _ = pool.list(user, db, id)
    :add_words(typed) => _ = pool.add(edit db, edit tx, id, typed)
    :add_pack(pack) => _ = pool.add_pack(edit db, edit tx, id, pack)
    :remove_word(word) => pool.remove(edit db, edit tx, id, word)
    :remove_used_words(shown) => pool.remove_used(edit db, edit tx, id, shown)
    :set_sitting_out(who, is_out) => players.set_sitting_out(edit db, edit tx, id, who, is_out)
    :leave => players.leave(edit db, edit tx, id)
    :remove_player(change) => change.save(user, edit db, edit tx)
    :deal(change) => change.save(user, edit db, edit tx)
    :give_clue(number, word, why) => rounds.give_clue(edit db, edit tx, id, number, word, why)
    :lock(number, ranking) => rounds.lock(edit db, edit tx, id, number, ranking)
    :call_off(number) => rounds.call_off(edit db, edit tx, id, number)
    :call_off_lap(start) => rounds.call_off_lap(edit db, edit tx, id, start)
    :finish => endings.finish(edit db, edit tx, id)
    :rematch(change) => _ = change.save(user, edit db, edit tx)
    :delete => endings.delete(edit db, edit tx, id)
  }
}
