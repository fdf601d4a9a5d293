// What the server saves. Rows are held in memory, and each change is synced to a log on disk before
// the reply is sent. rules.stet has the rules that each change has to follow.
part rules

import server/members
import server/private_rows { Private }
import server/saved_state { Tx }
import server/store
import ../share/limits {
  max_hosted_games, max_players, max_pool, max_rounds, min_lap_pool, min_pool,
}
import ./invite_codes
import ./round { Hand, Round }
import ./visible
import ./words { Word }

// A form shows the message that follows each `where`.
pub type UserName = Text
  where not it.is_blank() and it.char_count() <= 24, "Enter a name of up to 24 characters."

pub type GameName = Text
  where not it.is_blank() and it.char_count() <= 40, "Name the game, in up to 40 characters."

pub data Game {
  name: GameName,
  host_id: Text,
  code: Text,
  is_finished: Bool = false,
  // The code that its players were invited to the rematch with, which that may no longer have.
  rematch_code: Text? = none,
  rematch_id: Text? = none,
}

pub data GameIndexes { code: store.Index<Text>, host: store.Index<Text> }

pub GameIndexes is store.Indexes<Text, Game> {
  fn add_keys(edit self, _id: Text, game: Game) {
    @code.add_unique(invite_codes.key(game.code))
    @host.add(game.host_id)
  }
}

// A player's place in a game.
pub data Seat { joined: Moment, is_sitting_out: Bool = false }

pub data SeatIndexes { player: store.Index<Text> }

pub SeatIndexes is store.Indexes<(Text, Text), Seat> {
  fn add_keys(edit self, key: (Text, Text), _seat: Seat) { @player.add(key.1) }
}

// Someone who has left a game, even if they've since come back. Their label goes by this time.
pub data Leaver { first_joined: Moment }

// The words that a game's lists are drawn from, oldest first.
pub data Pool { words: List<Word> = [] }

// A release doesn't start on a pool that has two words that match. So whenever `words.key` comes to
// match more spellings, this needs a new version that drops the repeats.
pub Pool is store.Row {
  version = 2
  fn upgrade(take old: PoolV1) -> Pool {
    var keys = Set<Text>(), kept = List<Word>()
    for word in old.words {
      if keys.add(words.key(word)) { kept.push(word) }
    }

    Pool { words: kept }
  }
}

data PoolV1 { words: List<Word> = [] }
pub PoolV1 is store.Row

pub type State {
  // By user id, as they were typed. Show others the label that labels.stet makes of one, and never
  // this or an email address.
  pub names: store.Table<Text, UserName> = store.Table(),
  // By id.
  pub games: store.Table<Text, Game, store.InMemory, GameIndexes> = store.Table(),
  // By game id and user id.
  pub seats: store.Table<(Text, Text), Seat, store.InMemory, SeatIndexes> = store.Table(),
  // By game id and user id.
  pub leavers: store.Table<(Text, Text), Leaver> = store.Table(),
  // By game id.
  pub pools: store.Table<Text, Pool> = store.Table(),
  // By game id and number, counting from 1. Each row's owner is its game.
  pub rounds: store.Table<(Text, Int), Private<Round>> = store.Table(),
}

pub State is store.Tables

pub const database = saved_state.Database<State>.new()

// Users sign in with an email address, and their session is in a cookie. The address isn't
// confirmed, since nothing here goes by it but the link for a forgotten password.
pub const store_options: saved_state.Options = saved_state.Options {
  members: members.Options { token_transport: :cookie, names: :emails },
}
