// The host's pool of words. Changing it never touches a round that has been dealt.
import calls { Seen }
import server/backend { Tx, User }
import ../share/limits { max_pool }
import ./access { Host }
import ./state { Pool, State }
import ./usage { Counted }
import ./word_packs { Pack }
import ./words { Word }

// How many words were new, and how many the pool had already.
pub data Added { new_count: Int, repeat_count: Int }

// The newest words come first.
export query list(user: User, db: State, id: Text) -> List<Counted> {
  claim succeeds == (access.is_in_game(db, id, user.id) and db.games.row(id)?.host_id == user.id)

  player = access.viewer(db, user, id)
  host = player.as_host()
  usage.counted(access.pool(db, host).words, access.sights(db, player)).reversed()
}

export mutation add(edit db: State, edit tx: Tx, id: Text, typed: Text) -> Added {
  host = access.actor(db, tx, id).as_host()
  add_words(edit db, host, typed)
}

export mutation add_pack(edit db: State, edit tx: Tx, id: Text, pack: Pack) -> Added {
  host = access.actor(db, tx, id).as_host()
  add_words(edit db, host, pack.words())
}

export mutation remove(edit db: State, edit tx: Tx, id: Text, word: Text) {
  host = access.actor(db, tx, id).as_host()
  kept = access.pool(db, host).words.filter(other => other != word)
  db.pools.put(id, Pool { words: kept })
}

// `shown` has the used words as the host was asked about them, in the order of `list`. If a round
// has been scored since then, more would go than they agreed to.
export mutation remove_used(edit db: State, edit tx: Tx, id: Text, shown: Seen<List<Text>>) {
  player = access.actor(db, tx, id)
  before = access.pool(db, player.as_host())
  listed = usage.counted(before.words, access.sights(db, player))
  used = listed.filter(entry => entry.count > 0).map(entry => entry.word)
  shown.check_unchanged(
    used.reversed(),
    message: "The used words have changed, so nothing was removed. Check them, and try again.",
  )

  db.pools.put(id, Pool { words: before.words.filter(word => not used.has(word)) })
}

fn add_words(edit db: State, host: Host, typed: Str) -> Added {
  (before, offered) = (access.pool(db, host), read_words(typed))
  after = with_words(before, offered)
  db.pools.put(host.game_id, after)
  new_count = after.words.size - before.words.size
  Added { new_count, repeat_count: offered.size - new_count }
}

fn read_words(typed: Str) -> List<Word> {
  pieces = words.split(typed)
  if pieces.is_empty() { fail calls.invalid("Enter at least one word.") }
  pieces.map(piece => Word.of(piece) else fail not_a_word(piece))
}

fn not_a_word(piece: Str) -> calls.CallError {
  shown = piece.first_bytes(60)
  calls.invalid("“{shown}” isn't a word of up to {words.max_length} letters, so nothing was added.")
}

fn with_words(pool: Pool, offered: [Word]) -> Pool {
  claim if succeeds { result.words.size <= max_pool }
  claim if succeeds and words.has_no_repeat(pool.words) { words.has_no_repeat(result.words) }

  var listed = copy pool.words, keys = Set.of(pool.words.map(word => words.key(word)))
  for word in offered {
    invariant every k: Text { keys.has(k) == (words.count_of(listed, k) > 0) }
    invariant if words.has_no_repeat(pool.words) { words.has_no_repeat(listed) }

    if keys.add(words.key(word)) { listed.push(word) }
  }

  if listed.size > max_pool {
    fail calls.invalid("That would make {listed.size} words, and a pool holds {max_pool}.")
  }

  Pool { words: listed }
}
