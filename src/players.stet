// Joining a game.
import calls
import server/backend { Tx, User }
import ../share/limits { max_players }
import ./access
import ./account
import ./state { Seat, State }

// `game_id` is only there for someone who is already in the game.
pub data Invitation { game_name: Text, host_name: Text, player_count: Int, game_id: Text? }

export query invitation(user: User, db: State, code: Text) -> Invitation {
  (id, game) = access.invited_to(db, code)
  Invitation {
    game_name: game.name,
    host_name: account.name_of(db, game.host_id),
    player_count: db.seats.count_under(id),
    game_id: if db.seats.has((id, user.id)) { some(id) } else { none },
  }
}

// Returns the game's id. Joining a second time changes nothing.
export mutation join(edit db: State, edit tx: Tx, code: Text) -> Text {
  (id, _) = access.invited_to(db, code)
  if db.seats.has((id, tx.user_id)) { return id }
  if db.seats.count_under(id) >= max_players {
    fail calls.invalid("That game is full. It has room for {max_players} players.")
  }

  db.seats.insert((id, tx.user_id), Seat { joined: tx.now })
  id
}
