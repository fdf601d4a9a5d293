// Finishing a game, playing it again, and deleting it.
import calls
import server/backend { After, Tx, User }
import ./access
import ./games
import ./invite_codes
import ./state { Game, State }

export mutation finish(edit db: State, edit tx: Tx, id: Text) {
  player = access.actor(db, tx, id)
  host = player.as_host()
  if access.sights(db, player).any(seen => seen.is_in_play()) {
    fail calls.invalid("A round is being played. Let it end, or call it off.")
  }

  db.games.put(id, Game { ..host.game, is_finished: true })
}

// Starts a new game with the same name and pool, invites the same players, and returns its id.
export mutation rematch(_user: User, id: Text) -> After<Rematch, Text> {
  claim if succeeds {
    any invite_codes.random_code returned code { result.value.code == code }
  }

  After(Rematch { game_id: id, code: invite_codes.random_code() })
}

pub type Rematch { pub readonly game_id: Text, code: Text }

pub Rematch is backend.Change {
  fn save(self, _user: User, edit db: State, edit tx: Tx) -> Text {
    player = access.actor(db, tx, @game_id)
    host = player.as_host()
    if not host.game.is_finished { fail calls.invalid("Finish this game first.") }
    if access.rematch(db, player) is some((started_id, _)) { return started_id }

    pool = access.pool(db, host)
    id = games.create(edit db, edit tx, host.game.name, @code)
    db.games.put(host.game_id, Game { ..host.game, rematch_code: @code, rematch_id: id })
    db.pools.put(id, pool)
    id
  }
}

export mutation delete(edit db: State, edit tx: Tx, id: Text) {
  _ = access.actor(db, tx, id).as_host()
  db.games.remove(id)
  db.pools.remove(id)
  _ = db.seats.remove_range(:under(id))
  _ = db.leavers.remove_range(:under(id))
  _ = db.rounds.remove_range(:under(id))
}
