// Hosting a game.
import server/backend { Tx }
import ./state { Game, State }

pub type GameName = state.GameName

// Returns the new game's id.
export mutation host(edit db: State, edit tx: Tx, name: GameName) -> Text {
  id = tx.new_id()
  db.games.insert(id, Game { name, host_id: tx.user_id })
  id
}
