// Who may see and do what. Queries and mutations get their rows from these functions, and don't
// test the user themselves. Who may make a move goes by their role, and moves.stet tests that.
import calls { CallError }
import server/backend { Tx, User }
import server/private_rows
import ../share/round_state { Sight }
import ./invite_codes
import ./round { Round }
import ./sight
import ./state { Game, Pool, Seat, State }
import ./words { Word }

// Someone who has a seat in a game. Only this module can make one, so an export can't skip the
// test.
pub check Player { pub readonly id: Text, pub readonly game_id: Text, pub readonly game: Game }

pub fn Player.is_host(self) -> Bool { @id == @game.host_id }

pub check Host { pub readonly game_id: Text, pub readonly game: Game }

pub fn Player.as_host(self) -> Host {
  claim succeeds == (@id == @game.host_id)
  claim if succeeds { result.game_id == @game_id and result.game == @game }

  if not @is_host() { fail calls.forbidden("That's only for this game's host.") }
  Host { game_id: @game_id, game: @game }
}

// A query starts from `viewer`, and a mutation from `actor`.
pub fn viewer(db: State, user: User, game_id: Str) -> Player {
  claim succeeds == is_in_game(db, game_id, user.id)
  claim if succeeds { result.stands_for(db, game_id, user.id) }

  seated(db, user.id, game_id)
}

pub fn actor(db: State, tx: Tx, game_id: Str) -> Player {
  claim succeeds == is_in_game(db, game_id, tx.user_id)
  claim if succeeds { result.stands_for(db, game_id, tx.user_id) }

  seated(db, tx.user_id, game_id)
}

// A stranger gets the same answer whether or not the game exists.
fn seated(db: State, user_id: Str, game_id: Str) -> Player {
  if db.games.get(game_id) is some(game) and db.seats.has((game_id, user_id)) {
    return Player { id: user_id, game_id, game }
  }

  fail not_in_game()
}

pub fn not_in_game() -> CallError {
  calls.not_found("You aren't in this game, or it has been deleted.")
}

// The user, as a player of each of their games. The newest game comes first.
pub fn own_games(db: State, user: User) -> List<Player> {
  claim if succeeds {
    every player in result { player.stands_for(db, player.game_id, user.id) }
  }

  keys = db.seats.all_with_key(it => it.player, user.id).reversed().keys()
  keys.map(((game_id, _)) => viewer(db, user, game_id))
}

// The game that a code is for, and its id. Whoever has the code may join.
pub fn invited_to(db: State, code: Str) -> (Text, Game) {
  db.games.find(it => it.code, invite_codes.key(code))
    else fail calls.not_found("No game has that code. Check it, or ask the host for a new one.")
}

// The game that follows this one, and its id. It's none once that has been deleted.
pub fn rematch(db: State, player: Player) -> (Text, Game)? {
  if player.game.rematch_id is some(id) { return (id, try db.games.get(id)) }

  // The first release saved only the code.
  db.games.find(it => it.code, invite_codes.key(try player.game.rematch_code))
}

// A removal gives the rematch a new code, and only those who are in it may see that.
pub fn rematch_code(db: State, player: Player) -> Text? {
  (id, next) = try rematch(db, player)
  is_invited = player.game.rematch_code == next.code
  if is_invited or db.seats.has((id, player.id)) { next.code } else { none }
}

// Each player's id and seat, in the order that they joined.
pub fn seats(db: State, player: Player) -> List<(Text, Seat)> {
  rows = db.seats.all().under(player.game_id).to_list()
  rows.map((((_, id), seat)) => (id, seat)).sorted_by(((_, seat)) => seat.joined)
}

// The players that a round can be dealt to.
pub fn ready_ids(db: State, player: Player) -> List<Text> {
  claim every id in result { db.seats.row((player.game_id, id))?.is_sitting_out == false }

  ids = seats(db, player).map(((id, _)) => id)
  ids.filter(id => db.seats.get((player.game_id, id))?.is_sitting_out == false)
}

// A player may change their own seat, and the host may change any.
pub fn seat_to_change(db: State, player: Player, player_id: Str) -> Seat {
  if player_id != player.id and not player.is_host() {
    fail calls.forbidden("Only the host can do that for someone else.")
  }

  db.seats.get((player.game_id, player_id)) else fail calls.not_found("They've left the game.")
}

// ## The pool

pub fn pool(db: State, host: Host) -> Pool { db.pools.get(host.game_id) else Pool {} }

pub fn pool_size(db: State, player: Player) -> Int {
  db.pools.get(player.game_id)?.words.size else 0
}

// Any player may deal, but isn't shown these.
pub fn words_to_deal(db: State, player: Player) -> List<Word> {
  db.pools.get(player.game_id)?.words else []
}

// ## Rounds
// Only `sight` and `moves.make_move` can look inside a saved round, as main.stet claims.

pub fn round_count(db: State, player: Player) -> Int { db.rounds.count_under(player.game_id) }

// What the player may see of each round, oldest first.
pub fn sights(db: State, player: Player) -> List<Sight> {
  claim result.size == db.rounds.count_in(:under(player.game_id))
  claim every index, seen in result {
    saved_sight(db, player.game_id, index + 1, player.id) == seen
  }

  List.filled_by(round_count(db, player), index => sight(db, player, index + 1))
}

pub fn sight(db: State, player: Player, number: Int) -> Sight {
  claim saved_sight(db, player.game_id, number, player.id) == result

  stored = db.rounds.get((player.game_id, number)) else panic("rounds are numbered with no gaps")
  dealt =
    stored.read(private_rows.read_as(player.game_id)) else panic("a round's owner is its game")
  sight.seen_by(dealt, player.id)
}

// The latest round, and any others of its lap. Only these can be in play, so this saves reading
// the rest.
pub fn latest_deal(db: State, player: Player) -> List<Sight> {
  count = round_count(db, player)
  if count == 0 { return [] }
  latest = sight(db, player, count)
  first = latest.lap_start else return [latest]
  List.filled_by(count - first + 1, index => sight(db, player, first + index))
}

// ## For claims
// Code can't call these, so they're no way to look inside a round.

pub spec fn is_in_game(db: State, game_id: Str, user_id: Str) -> Bool {
  db.games.row(game_id) is not none and db.seats.row((game_id, user_id)) is not none
}

pub spec fn Player.stands_for(self, db: State, game_id: Str, user_id: Str) -> Bool {
  @id == user_id
    and @game_id == game_id
    and db.games.row(game_id) == @game
    and is_in_game(db, game_id, user_id)
}

pub spec fn saved_round(db: State, game_id: Str, number: Int) -> Round? {
  stored = try db.rounds.row((game_id, number))
  stored.read(private_rows.read_as(game_id))
}

pub spec fn saved_sight(db: State, game_id: Str, number: Int, user_id: Str) -> Sight? {
  sight.seen_by(try saved_round(db, game_id, number), user_id)
}
