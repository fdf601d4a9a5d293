// The host's pool of words. Changing it never touches a round that has been dealt.
import calls { Seen }
import server/backend { Tx, User }
import ../share/limits { max_pool }
import ../share/round_state { Sight }
import ./access { Host, Player }
import ./round { Round }
import ./sight
import ./state { Pool, State }
import ./usage { Usage }
import ./word_packs { Pack }
import ./words { Word }

// How many words were new, and how many the pool had already.
pub data Added { new_count: Int, repeat_count: Int }

// A word of the pool, and how many scored rounds have used it.
pub data Counted { key word: Text, count: Int }

// The newest words come first.
export query list(user: User, db: State, id: Text) -> List<Counted> {
  claim succeeds == (access.is_in_game(db, id, user.id) and db.games.row(id)?.host_id == user.id)
  claim if succeeds {
    result.map(entry => entry.word) == saved_words(db, id).reversed()
  }

  claim if succeeds {
    every entry in result { entry.count == uses(db, id, entry.word) }
  }

  player = access.viewer(db, user, id)
  listed = access.pool(db, player.as_host()).words
  used = usage_in(db, player)
  listed.reversed().map(word => Counted { word, count: used.count(word) })
}

export mutation add(edit db: State, edit tx: Tx, id: Text, typed: Text) -> Added {
  host = access.actor(db, tx, id).as_host()
  add_words(edit db, host, typed)
}

export mutation add_pack(edit db: State, edit tx: Tx, id: Text, pack: Pack) -> Added {
  host = access.actor(db, tx, id).as_host()
  add_words(edit db, host, pack.words())
}

export mutation remove(edit db: State, edit tx: Tx, id: Text, word: Text) {
  host = access.actor(db, tx, id).as_host()
  kept = access.pool(db, host).words.filter(other => other != word)
  db.pools.put(id, Pool { words: kept })
}

// `shown` has the used words as the host was asked about them, in the order of `list`. If a round
// has been scored since then, more would go than they agreed to.
export mutation remove_used(edit db: State, edit tx: Tx, id: Text, shown: Seen<List<Text>>) {
  spec was = saved_words(old db, id)
  spec used_words = was.filter(word => uses(old db, id, word) > 0)
  claim succeeds
    == (access.is_in_game(old db, id, old tx.user_id)
      and (old db).games.row(id)?.host_id == old tx.user_id
      and shown.value == used_words.reversed())
  claim if succeeds {
    saved_words(db, id) == was.filter(word => uses(old db, id, word) == 0)
  }

  // No round or score changes, and no word goes that the host wasn't asked about.
  claim identical(db, State { ..old db, pools: db.pools })
  claim db.pools.differs_only_at(old db.pools, id)
  claim every word in was { saved_words(db, id).has(word) or shown.value.has(word) }

  player = access.actor(db, tx, id)
  before = access.pool(db, player.as_host())
  used = usage_in(db, player)
  shown.check_unchanged(
    before.words.filter(word => used.count(word) > 0).reversed().map(word => Text(word)),
    message: "The used words have changed, so nothing was removed. Check them, and try again.",
  )

  db.pools.put(id, Pool { words: before.words.filter(word => used.count(word) == 0) })
}

fn usage_in(db: State, player: Player) -> Usage {
  claim every word: Text { result.count(word) == uses(db, player.game_id, word) }

  history = access.sights(db, player)
  prove every word: Text {
    history.count(past => usage.has_used(past, word)) == uses(db, player.game_id, word)
  } by {
    sights_show_each_use(db, player, history, word)
  }

  Usage(history)
}

fn add_words(edit db: State, host: Host, typed: Str) -> Added {
  (before, offered) = (access.pool(db, host), read_words(typed))
  after = with_words(before, offered)
  db.pools.put(host.game_id, after)
  new_count = after.words.size - before.words.size
  Added { new_count, repeat_count: offered.size - new_count }
}

fn read_words(typed: Str) -> List<Word> {
  pieces = words.split(typed)
  if pieces.is_empty() { fail calls.invalid("Enter at least one word.") }
  pieces.map(piece => Word.of(piece) else fail not_a_word(piece))
}

fn not_a_word(piece: Str) -> calls.CallError {
  shown = piece.first_bytes(60)
  calls.invalid("“{shown}” isn't a word of up to {words.max_length} letters, so nothing was added.")
}

fn with_words(pool: Pool, offered: [Word]) -> Pool {
  claim if succeeds { result.words.size <= max_pool }
  claim if succeeds and words.has_no_repeat(pool.words) { words.has_no_repeat(result.words) }

  var listed = copy pool.words, keys = Set.of(pool.words.map(word => words.key(word)))
  for word in offered {
    invariant every k: Text { keys.has(k) == (words.count_of(listed, k) > 0) }
    invariant if words.has_no_repeat(pool.words) { words.has_no_repeat(listed) }

    if keys.add(words.key(word)) { listed.push(word) }
  }

  if listed.size > max_pool {
    fail calls.invalid("That would make {listed.size} words, and a pool holds {max_pool}.")
  }

  Pool { words: listed }
}

// ## For claims

spec fn saved_words(db: State, game_id: Str) -> [Word] { db.pools.row(game_id)?.words else [] }

// How many of the game's rounds have used the word. It's the same whoever asks.
spec fn uses(db: State, game_id: Str, word: Str) -> Int {
  uses_through(db, game_id, word, db.rounds.count_in(:under(game_id)))
}

spec fn uses_through(db: State, game_id: Str, word: Str, last: Int) -> Int {
  claim result >= 0

  if not (1 <= last <= Int.max_value()) { return 0 }
  uses_through(db, game_id, word, last - 1)
    + Int(reveals(access.saved_round(db, game_id, last), word))
}

// Both rankings are locked, and either list has a match for the word.
spec fn reveals(saved: Round?, word: Str) -> Bool {
  saved is some(dealt)
    and dealt.head.ranking is not none
    and dealt.belly.ranking is not none
    and ((any other in dealt.head.words { words.are_same(other, word) })
      or (any other in dealt.belly.words { words.are_same(other, word) }))
}

proof fn a_sight_shows_a_use(dealt: Round, viewer_id: Str, word: Str) {
  claim usage.has_used(sight.seen_by(dealt, viewer_id), word) == reveals(dealt, word)
}

proof fn sights_show_each_use(db: State, player: Player, history: [Sight], word: Str) {
  require every index, seen in history {
    access.saved_sight(db, player.game_id, index + 1, player.id) == seen
  }

  claim history.count(past => usage.has_used(past, word))
    == uses_through(db, player.game_id, word, history.size)

  if history.size > 0 {
    sights_show_each_use(db, player, history[..history.size - 1], word)
    prove access.saved_sight(db, player.game_id, history.size, player.id)
      == history[history.size - 1]
    if access.saved_round(db, player.game_id, history.size) is some(dealt) {
      a_sight_shows_a_use(dealt, player.id, word)
    }
  }
}
