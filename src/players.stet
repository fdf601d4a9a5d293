// Joining a game, sitting out, and leaving it.
import calls
import server/backend { After, Tx, User }
import ../share/limits { max_players }
import ./access { Player }
import ./invite_codes
import ./labels { Label }
import ./moves
import ./state { Game, Leaver, Seat, State }

// `game_id` is only there for someone who is already in the game.
pub data Invitation { game_name: Text, host_name: Label, player_count: Int, game_id: Text? }

export query invitation(user: User, db: State, code: Text) -> Invitation {
  claim if succeeds and result.game_id is some(id) { access.is_in_game(db, id, user.id) }

  (id, game) = access.invited_to(db, code)
  Invitation {
    game_name: game.name,
    host_name: labels.of_host(db, game),
    player_count: db.seats.count_under(id),
    game_id: if db.seats.has((id, user.id)) { some(id) } else { none },
  }
}

// Returns the game's id. Joining a second time changes nothing.
export mutation join(edit db: State, edit tx: Tx, code: Text) -> Text {
  claim if succeeds {
    db.games.row(result) is some(game) and invite_codes.key(game.code) == invite_codes.key(code)
  }

  claim if succeeds { access.is_in_game(db, result, tx.user_id) }
  claim if succeeds { db.seats.differs_only_at(old db.seats, (result, tx.user_id)) }

  (id, game) = access.invited_to(db, code)
  if db.seats.has((id, tx.user_id)) { return id }
  if game.is_finished { fail calls.invalid("That game has finished.") }
  if db.seats.count_under(id) >= max_players {
    fail calls.invalid("That game is full. It has room for {max_players} players.")
  }

  db.seats.insert((id, tx.user_id), Seat { joined: tx.now })
  id
}

// This doesn't touch a round that they're already in.
export mutation set_sitting_out(
  edit db: State,
  edit tx: Tx,
  id: Text,
  player_id: Text,
  is_sitting_out: Bool,
) {
  seat = access.seat_to_change(db, access.actor(db, tx, id), player_id)
  db.seats.put((id, player_id), Seat { ..seat, is_sitting_out })
}

export mutation leave(edit db: State, edit tx: Tx, id: Text) {
  player = access.actor(db, tx, id)
  unseat(edit db, player, player.id)
}

// The game gets a new code, or they could walk straight back in.
export mutation remove(_user: User, id: Text, player_id: Text) -> After<Removal, ()> {
  claim if succeeds {
    any invite_codes.random_code returned code { result.value.code == code }
  }

  After(Removal { game_id: id, player_id, code: invite_codes.random_code() })
}

pub type Removal { pub readonly game_id: Text, player_id: Text, code: Text }

pub Removal is backend.Change {
  fn save(self, _user: User, edit db: State, edit tx: Tx) {
    claim if succeeds { db.games.row(@game_id)?.code == @code }
    claim if succeeds { not access.is_in_game(db, @game_id, @player_id) }

    player = access.actor(db, tx, @game_id)
    host = player.as_host()
    unseat(edit db, player, @player_id)
    db.games.put(host.game_id, Game { ..host.game, code: @code })
  }
}

// A round can't be finished without one of its trio, so it's called off.
fn unseat(edit db: State, actor: Player, player_id: Str) {
  // A proof in rules.stet rests on this.
  claim if succeeds { not db.is_playing(actor.game_id, player_id) }

  if player_id == actor.game.host_id { fail calls.invalid("A host can't leave their own game.") }
  moves.call_off_each(edit db, actor, seen => seen.has_player(player_id))
  prove every index in 0..db.rounds.count_in(:under(actor.game_id)) {
    db.rounds.row((actor.game_id, index + 1))?.owner == actor.game_id
      and access.saved_round(db, actor.game_id, index + 1) is some(dealt)
      and (dealt.is_over() or not dealt.has_player(player_id))
  }

  key = (actor.game_id, Text(player_id))
  if db.seats.get(key) is some(seat) and not db.leavers.has(key) {
    db.leavers.insert(key, Leaver { first_joined: seat.joined })
  }

  db.seats.remove(key)
}
