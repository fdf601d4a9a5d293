// What the server saves. Rows are held in memory, and each change is synced to a log on disk before
// the reply is sent.
import server/members
import server/saved_state
import server/store
import ./invite_codes
import ./words { Word }

// A form shows the message that follows each `where`.
pub type UserName = Text
  where not it.is_blank() and it.char_count() <= 24, "Enter a name of up to 24 characters."

pub type GameName = Text
  where not it.is_blank() and it.char_count() <= 40, "Name the game, in up to 40 characters."

pub data Game { name: GameName, host_id: Text, code: Text }

pub data GameIndexes { code: store.Index<Text> }

pub GameIndexes is store.Indexes<Text, Game> {
  fn add_keys(edit self, _id: Text, game: Game) { @code.add_unique(invite_codes.key(game.code)) }
}

// A player's place in a game.
pub data Seat { joined: Moment }

pub data SeatIndexes { player: store.Index<Text> }

pub SeatIndexes is store.Indexes<(Text, Text), Seat> {
  fn add_keys(edit self, key: (Text, Text), _seat: Seat) { @player.add(key.1) }
}

// The words that a game's lists are drawn from, oldest first.
pub data Pool { words: List<Word> = [] }

pub type State {
  // By user id. Show these to others, and not email addresses.
  pub names: store.Table<Text, UserName> = store.Table(),
  // By id.
  pub games: store.Table<Text, Game, store.InMemory, GameIndexes> = store.Table(),
  // By game id and user id.
  pub seats: store.Table<(Text, Text), Seat, store.InMemory, SeatIndexes> = store.Table(),
  // By game id.
  pub pools: store.Table<Text, Pool> = store.Table(),
}

pub State is store.Tables

pub const database = saved_state.Database<State>.new()

// Users sign in with an email address, and their session is in a cookie. The address isn't
// confirmed, since nothing here goes by it but the link for a forgotten password.
pub const store_options: saved_state.Options = saved_state.Options {
  members: members.Options { token_transport: :cookie, names: :emails },
}

pub State is saved_state.Stored {
  keeps_members = true
  keeps_jobs = true

  // This runs after every change, and nothing is saved if a rule is broken. Each `proved require`
  // has `stet prove` show that no mutation can break that rule.
  fn rules(before: State, after: State, edit tx: saved_state.Tx) {
    State { names, games, seats, pools } = after
    user_id = copy tx.user_id

    only_own_name = names.all_changes(before.names, (id, _, _) => id == user_id)
    kept_names = tx.keeps_rule("only you can change your name", only_own_name)
    proved require kept_names

    only_own_games = games.all_old_rows(before.games, game => game.host_id == user_id)
      and games.all_new_values(before.games, game => game.host_id, id => id == user_id)
    kept_games = tx.keeps_rule("only its host can change a game", only_own_games)
    proved require kept_games

    joins_alone = seats.all_changes(before.seats, (key, old_seat, _) => {
      old_seat is not none or key.1 == user_id
    })

    kept_joining = tx.keeps_rule("nobody is put in a game by someone else", joins_alone)
    proved require kept_joining

    only_own_pool = pools.all_changes(before.pools, (game_id, _, _) => {
      before.is_host(game_id, user_id) or after.is_host(game_id, user_id)
    })

    kept_pools = tx.keeps_rule("only the host changes the pool", only_own_pool)
    proved require kept_pools
  }
}

fn State.is_host(self, game_id: Str, user_id: Str) -> Bool {
  @games.get(game_id)?.host_id == user_id
}
