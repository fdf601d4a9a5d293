// Hosting a game, and the list of someone's games.
import calls
import server/backend { After, Tx, User }
import ../share/limits { max_hosted_games }
import ./access { Player }
import ./invite_codes
import ./labels { Label, Labels }
import ./state { Game, Seat, State }

pub type GameName = state.GameName

pub type Progress = gathering | playing(round: Int) | your_turn | finished

pub data ListedGame { key id: Text, name: Text, player_names: List<Label>, progress: Progress }

export query mine(user: User, db: State) -> List<ListedGame> {
  claim if succeeds {
    every listed in result { access.is_in_game(db, listed.id, user.id) }
  }

  access.own_games(db, user).map(player => ListedGame {
    id: player.game_id,
    name: player.game.name,
    player_names: player_labels(db, player),
    progress: progress(db, player),
  })
}

fn player_labels(db: State, player: Player) -> List<Label> {
  known = Labels(db, player)
  access.seats(db, player).map(((id, _)) => known.of(id))
}

fn progress(db: State, player: Player) -> Progress {
  if player.game.is_finished { return :finished }
  if access.latest_deal(db, player).any(seen => seen.is_your_turn()) { return :your_turn }
  count = access.round_count(db, player)
  if count == 0 { :gathering } else { :playing(count) }
}

// Returns the new game's id. A transaction can't draw random numbers, so the code is drawn first.
export mutation host(_user: User, name: GameName) -> After<NewGame, Text> {
  claim if succeeds {
    any invite_codes.random_code returned code { result.value.code == code }
  }

  After(NewGame { name, code: invite_codes.random_code() })
}

data NewGame { name: GameName, code: Text }

NewGame is backend.Change {
  fn save(self, _user: User, edit db: State, edit tx: Tx) -> Text {
    create(edit db, edit tx, @name, @code)
  }
}

// Adds a game that the caller hosts, and returns its id.
pub fn create(edit db: State, edit tx: Tx, name: GameName, code: Str) -> Text {
  claim succeeds == ((old db).games.count_by(it => it.host, old tx.user_id) < max_hosted_games)

  if db.games.count_by(it => it.host, tx.user_id) >= max_hosted_games {
    fail calls.invalid(
      "You can host up to {max_hosted_games} games, counting finished ones. Delete one to make room."
    )
  }

  id = tx.new_id()
  db.games.insert(id, Game { name, host_id: tx.user_id, code })
  db.seats.insert((id, tx.user_id), Seat { joined: tx.now })
  id
}
