// Proves that no reply, and no refusal, gives away a round's secrets or the pool. Each proof calls
// the real exports on two stores that differ only in what the caller mustn't know, and compares how
// the calls end. Nothing calls this code.
import calls { Seen }
import server/backend { Change, Tx, User }
import server/private_rows { Private }
import ../share/round_state { Sight }
import ./access { Player, saved_round, saved_sight }
import ./door { Door }
import ./endings
import ./game_view
import ./games
import ./moves { Move, refusal_of }
import ./players
import ./pool
import ./round { Round }
import ./rounds
import ./sight
import ./state { State }
import ./word_packs { Pack }

// The stores may differ in any part of any round that isn't in the user's Sight of it, and in the
// words of any pool that isn't theirs. sight.stet proves what a Sight leaves out.
spec fn look_alike(a: State, b: State, user_id: Str) -> Bool {
  identical(b, State { ..a, pools: b.pools, rounds: b.rounds })
    and pools_look_alike(a, b, user_id)
    and rounds_look_alike(a, b, user_id)
}

spec fn pools_look_alike(a: State, b: State, user_id: Str) -> Bool {
  every id: Text {
    if a.games.row(id)?.host_id == user_id {
      identical(a.pools.row(id), b.pools.row(id))
    } else {
      a.pools.row(id)?.words.size == b.pools.row(id)?.words.size
    }
  }
}

spec fn rounds_look_alike(a: State, b: State, user_id: Str) -> Bool {
  (every id: Text {
    a.rounds.count_in(:under(id)) == b.rounds.count_in(:under(id))
  })
    and every id: Text {
      every number: Int {
        saved_sight(a, id, number, user_id) == saved_sight(b, id, number, user_id)
      }
    }
}

// The proofs below would say nothing if no two stores looked alike.
pub fn a_hidden_change_looks_alike(
  edit a: State,
  edit b: State,
  user_id: Str,
  game_id: Str,
  number: Int,
  one_round: Round,
  other_round: Round,
) -> ProofOnly<Bool> {
  claim result

  b = copy a
  a.rounds.put((game_id, number), Private(game_id, one_round))
  b.rounds.put((game_id, number), Private(game_id, other_round))
  proof_only(
    if sight.seen_by(one_round, user_id) == sight.seen_by(other_round, user_id) {
      look_alike(a, b, user_id)
    }
  )
}

type Outcome<T, E> = replied(T) | refused(E)

fn outcome<T, E>(call: fn() -> T fails E) -> Outcome<T, E> {
  :replied(call() catch refusal { return :refused(refusal) })
}

// ## Queries

pub fn a_game_shows_no_secret(a: State, b: State, user: User, id: Text) -> ProofOnly<Bool>
    fails nothing {
  claim result

  from_a = outcome(() => game_view.show(user, a, id))
  from_b = outcome(() => game_view.show(user, b, id))
  proof_only(if look_alike(a, b, user.id) { identical(from_a, from_b) })
}

pub fn the_list_of_games_shows_no_secret(a: State, b: State, user: User) -> ProofOnly<Bool>
    fails nothing {
  claim result

  // The search is slow to see that the list reads nothing else of a round.
  prove every player: Player {
    if look_alike(a, b, player.id)
        and access.latest_deal(a, player) returns in_a
        and access.latest_deal(b, player) returns in_b {
      identical(in_a, in_b)
    }
  }

  from_a = outcome(() => games.mine(user, a))
  from_b = outcome(() => games.mine(user, b))
  proof_only(if look_alike(a, b, user.id) { identical(from_a, from_b) })
}

pub fn a_pool_shows_no_secret(a: State, b: State, user: User, id: Text) -> ProofOnly<Bool>
    fails nothing {
  claim result

  from_a = outcome(() => pool.list(user, a, id))
  from_b = outcome(() => pool.list(user, b, id))
  proof_only(if look_alike(a, b, user.id) { identical(from_a, from_b) })
}

pub fn an_invitation_shows_no_secret(a: State, b: State, user: User, code: Text) -> ProofOnly<Bool>
    fails nothing {
  claim result

  from_a = outcome(() => players.invitation(user, a, code))
  from_b = outcome(() => players.invitation(user, b, code))
  proof_only(if look_alike(a, b, user.id) { identical(from_a, from_b) })
}

// ## Mutations
// These are all that take a game's id or its code. One proof for them all takes too long.

pub fn a_clue_tells_no_secret(
  edit a: State,
  edit b: State,
  edit tx: Tx,
  id: Text,
  number: Int,
  word: Text,
  why: rounds.Explanation,
) -> ProofOnly<Bool> fails nothing {
  claim result

  proof moves_end_alike(a, b, tx.user_id)
  from_a = outcome(() => rounds.give_clue(edit a, edit tx, id, number, word, why))
  from_b = outcome(() => rounds.give_clue(edit b, edit tx, id, number, word, why))
  proof_only(if look_alike(old a, old b, old tx.user_id) { identical(from_a, from_b) })
}

pub fn a_lock_tells_no_secret(
  edit a: State,
  edit b: State,
  edit tx: Tx,
  id: Text,
  number: Int,
  ranking: List<Text>,
) -> ProofOnly<Bool> fails nothing {
  claim result

  proof moves_end_alike(a, b, tx.user_id)
  from_a = outcome(() => rounds.lock(edit a, edit tx, id, number, ranking))
  from_b = outcome(() => rounds.lock(edit b, edit tx, id, number, ranking))
  proof_only(if look_alike(old a, old b, old tx.user_id) { identical(from_a, from_b) })
}

pub fn calling_off_tells_no_secret(
  edit a: State,
  edit b: State,
  edit tx: Tx,
  id: Text,
  number: Int,
) -> ProofOnly<Bool> fails nothing {
  claim result

  proof moves_end_alike(a, b, tx.user_id)
  from_a = outcome(() => rounds.call_off(edit a, edit tx, id, number))
  from_b = outcome(() => rounds.call_off(edit b, edit tx, id, number))
  proof_only(if look_alike(old a, old b, old tx.user_id) { identical(from_a, from_b) })
}

pub fn calling_off_a_lap_tells_no_secret(
  edit a: State,
  edit b: State,
  edit tx: Tx,
  id: Text,
  lap_start: Int,
) -> ProofOnly<Bool> fails nothing {
  claim result

  from_a = outcome(() => rounds.call_off_lap(edit a, edit tx, id, lap_start))
  from_b = outcome(() => rounds.call_off_lap(edit b, edit tx, id, lap_start))
  proof_only(if look_alike(old a, old b, old tx.user_id) { identical(from_a, from_b) })
}

pub fn a_deal_tells_no_secret(
  edit a: State,
  edit b: State,
  edit tx: Tx,
  user: User,
  deal: rounds.Deal,
) -> ProofOnly<Bool> fails nothing {
  claim result

  proof moves_end_alike(a, b, tx.user_id)
  from_a = outcome(() => deal.save(user, edit a, edit tx))
  from_b = outcome(() => deal.save(user, edit b, edit tx))
  proof_only(if look_alike(old a, old b, old tx.user_id) { identical(from_a, from_b) })
}

pub fn leaving_tells_no_secret(
  edit a: State,
  edit b: State,
  edit tx: Tx,
  id: Text,
) -> ProofOnly<Bool> fails nothing {
  claim result

  proof moves_end_alike(a, b, tx.user_id)
  from_a = outcome(() => players.leave(edit a, edit tx, id))
  from_b = outcome(() => players.leave(edit b, edit tx, id))
  proof_only(if look_alike(old a, old b, old tx.user_id) { identical(from_a, from_b) })
}

pub fn a_removal_tells_no_secret(
  edit a: State,
  edit b: State,
  edit tx: Tx,
  user: User,
  removal: players.Removal,
) -> ProofOnly<Bool> fails nothing {
  claim result

  proof moves_end_alike(a, b, tx.user_id)
  from_a = outcome(() => removal.save(user, edit a, edit tx))
  from_b = outcome(() => removal.save(user, edit b, edit tx))
  proof_only(if look_alike(old a, old b, old tx.user_id) { identical(from_a, from_b) })
}

pub fn finishing_tells_no_secret(
  edit a: State,
  edit b: State,
  edit tx: Tx,
  id: Text,
) -> ProofOnly<Bool> fails nothing {
  claim result

  proof moves_end_alike(a, b, tx.user_id)
  from_a = outcome(() => endings.finish(edit a, edit tx, id))
  from_b = outcome(() => endings.finish(edit b, edit tx, id))
  proof_only(if look_alike(old a, old b, old tx.user_id) { identical(from_a, from_b) })
}

pub fn adding_words_tells_no_secret(
  edit a: State,
  edit b: State,
  edit tx: Tx,
  id: Text,
  typed: Text,
) -> ProofOnly<Bool> fails nothing {
  claim result

  from_a = outcome(() => pool.add(edit a, edit tx, id, typed))
  from_b = outcome(() => pool.add(edit b, edit tx, id, typed))
  proof_only(if look_alike(old a, old b, old tx.user_id) { identical(from_a, from_b) })
}

pub fn adding_a_pack_tells_no_secret(
  edit a: State,
  edit b: State,
  edit tx: Tx,
  id: Text,
  pack: Pack,
) -> ProofOnly<Bool> fails nothing {
  claim result

  from_a = outcome(() => pool.add_pack(edit a, edit tx, id, pack))
  from_b = outcome(() => pool.add_pack(edit b, edit tx, id, pack))
  proof_only(if look_alike(old a, old b, old tx.user_id) { identical(from_a, from_b) })
}

pub fn removing_a_word_tells_no_secret(
  edit a: State,
  edit b: State,
  edit tx: Tx,
  id: Text,
  word: Text,
) -> ProofOnly<Bool> fails nothing {
  claim result

  from_a = outcome(() => pool.remove(edit a, edit tx, id, word))
  from_b = outcome(() => pool.remove(edit b, edit tx, id, word))
  proof_only(if look_alike(old a, old b, old tx.user_id) { identical(from_a, from_b) })
}

pub fn removing_used_words_tells_no_secret(
  edit a: State,
  edit b: State,
  edit tx: Tx,
  id: Text,
  shown: Seen<List<Text>>,
) -> ProofOnly<Bool> fails nothing {
  claim result

  from_a = outcome(() => pool.remove_used(edit a, edit tx, id, shown))
  from_b = outcome(() => pool.remove_used(edit b, edit tx, id, shown))
  proof_only(if look_alike(old a, old b, old tx.user_id) { identical(from_a, from_b) })
}

pub fn joining_tells_no_secret(
  edit a: State,
  edit b: State,
  edit tx: Tx,
  code: Text,
) -> ProofOnly<Bool> fails nothing {
  claim result

  spec is_alike = look_alike(a, b, tx.user_id)
  prove if is_alike { identical(a.games, b.games) and identical(a.seats, b.seats) }
  prove if is_alike and access.invited_to(a, code) returns in_a {
    access.invited_to(b, code) returns in_b and identical(in_a, in_b)
  }

  from_a = outcome(() => players.join(edit a, edit tx, code))
  from_b = outcome(() => players.join(edit b, edit tx, code))

  // The search doesn't split these cases by itself.
  prove tx.user_id == old tx.user_id
  prove if is_alike and from_a is :replied(x) and from_b is :replied(y) { x == y }
  prove if is_alike and from_a is :replied(_) { from_b is :replied(_) }
  prove if is_alike and from_a is :refused(_) { from_b is :refused(_) }
  prove if is_alike and from_a is :refused(x) and from_b is :refused(y) { identical(x, y) }
  proof_only(if look_alike(old a, old b, old tx.user_id) { identical(from_a, from_b) })
}

// Making an account can take a game's code too, and this is all that it reads of the games.
pub fn the_door_tells_no_secret(a: State, b: State, door: Door, pass: Text) -> ProofOnly<Bool>
    fails nothing {
  claim result

  from_a = outcome(() => door.check(a, pass))
  from_b = outcome(() => door.check(b, pass))
  proof_only(if look_alike(a, b, "") { identical(from_a, from_b) })
}

pub fn sitting_out_tells_no_secret(
  edit a: State,
  edit b: State,
  edit tx: Tx,
  id: Text,
  player_id: Text,
  is_out: Bool,
) -> ProofOnly<Bool> fails nothing {
  claim result

  from_a = outcome(() => players.set_sitting_out(edit a, edit tx, id, player_id, is_out))
  from_b = outcome(() => players.set_sitting_out(edit b, edit tx, id, player_id, is_out))
  proof_only(if look_alike(old a, old b, old tx.user_id) { identical(from_a, from_b) })
}

pub fn deleting_tells_no_secret(
  edit a: State,
  edit b: State,
  edit tx: Tx,
  id: Text,
) -> ProofOnly<Bool> fails nothing {
  claim result

  from_a = outcome(() => endings.delete(edit a, edit tx, id))
  from_b = outcome(() => endings.delete(edit b, edit tx, id))
  proof_only(if look_alike(old a, old b, old tx.user_id) { identical(from_a, from_b) })
}

// Each call has its own Tx, since a rematch takes a new id from that.
pub fn a_rematch_tells_no_secret(
  edit a: State,
  edit b: State,
  edit tx_a: Tx,
  edit tx_b: Tx,
  user: User,
  rematch: endings.Rematch,
) -> ProofOnly<Bool> fails nothing {
  claim result

  from_a = outcome(() => rematch.save(user, edit a, edit tx_a))
  from_b = outcome(() => rematch.save(user, edit b, edit tx_b))
  proof_only(
    if look_alike(old a, old b, old tx_a.user_id) and identical(old tx_a, old tx_b) {
      identical(from_a, from_b)
    }
  )
}

// ## Moves

// Whether a move is refused, and in what words, depends only on what its player can see.
pub proof fn a_move_tells_no_more_than_a_sight(a: Round, b: Round, player: Player, move: Move) {
  claim if sight.seen_by(a, player.id) == sight.seen_by(b, player.id) {
    refusal_of(a, player, move) == refusal_of(b, player, move)
  }
}

spec fn ends_alike(a: State, b: State, player: Player, number: Int, move: Move) -> Bool {
  refusal_of(saved_round(a, player.game_id, number), player, move)
    == refusal_of(saved_round(b, player.game_id, number), player, move)
}

proof fn moves_end_alike(a: State, b: State, user_id: Str) {
  claim if rounds_look_alike(a, b, user_id) {
    every player: Player {
      every number: Int {
        every move: Move {
          if player.id == user_id { ends_alike(a, b, player, number, move) }
        }
      }
    }
  }

  prove every player: Player {
    every number: Int {
      every move: Move {
        if rounds_look_alike(a, b, player.id) { ends_alike(a, b, player, number, move) }
      }
    }
  } by {
    if saved_round(a, player.game_id, number) is some(in_a)
        and saved_round(b, player.game_id, number) is some(in_b) {
      a_move_tells_no_more_than_a_sight(in_a, in_b, player, move)
    }
  }
}
