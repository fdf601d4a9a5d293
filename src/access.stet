// Who may see and do what. Queries and mutations get their rows from these functions, and don't
// test the user themselves.
import calls
import server/backend { Tx, User }
import ./invite_codes
import ./state { Game, Pool, Seat, State }

// Someone who has a seat in a game. Only this module can make one, so an export can't skip the
// test.
pub check Player { pub readonly id: Text, pub readonly game_id: Text, pub readonly game: Game }

pub fn Player.is_host(self) -> Bool { @id == @game.host_id }

pub check Host { pub readonly game_id: Text, pub readonly game: Game }

pub fn Player.as_host(self) -> Host {
  if not @is_host() { fail calls.forbidden("That's only for this game's host.") }
  Host { game_id: @game_id, game: @game }
}

// A query starts from `viewer`, and a mutation from `actor`.
pub fn viewer(db: State, user: User, game_id: Str) -> Player { seated(db, user.id, game_id) }

pub fn actor(db: State, tx: Tx, game_id: Str) -> Player { seated(db, tx.user_id, game_id) }

// A stranger gets the same answer whether or not the game exists.
fn seated(db: State, user_id: Str, game_id: Str) -> Player {
  if db.games.get(game_id) is some(game) and db.seats.has((game_id, user_id)) {
    return Player { id: user_id, game_id, game }
  }

  fail calls.not_found("You aren't in this game, or it has been deleted.")
}

// The user, as a player of each of their games. The newest game comes first.
pub fn own_games(db: State, user: User) -> List<Player> {
  keys = db.seats.all_with_key(it => it.player, user.id).reversed().keys()
  keys.map(((game_id, _)) => viewer(db, user, game_id))
}

// The game that a code is for, and its id. Whoever has the code may join.
pub fn invited_to(db: State, code: Str) -> (Text, Game) {
  db.games.find(it => it.code, invite_codes.key(code))
    else fail calls.not_found("No game has that code. Check it, or ask the host for a new one.")
}

// Each player's id and seat, in the order that they joined.
pub fn seats(db: State, player: Player) -> List<(Text, Seat)> {
  rows = db.seats.all().under(player.game_id).to_list()
  rows.map((((_, id), seat)) => (id, seat)).sorted_by(((_, seat)) => seat.joined)
}

// ## The pool

pub fn pool(db: State, host: Host) -> Pool { db.pools.get(host.game_id) else Pool {} }

pub fn pool_size(db: State, player: Player) -> Int {
  db.pools.get(player.game_id)?.words.size else 0
}
