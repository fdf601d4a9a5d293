// Counts the rounds that have used each word of a pool. It goes only by scored rounds, whose lists
// everyone has seen, since a count that rose at the deal would show the host a hidden list.
import ./sight { Sight }
import ./words { Word }

// A word of the pool. It's unused if `count` is 0.
pub data Counted { key word: Text, count: Int }

// The words keep their order.
pub fn counted(pool: [Word], history: [Sight]) -> List<Counted> {
  revealed = history.map(revealed_keys)
  pool.map(word => {
    key = words.key(word)
    Counted { word, count: revealed.count(keys => keys.has(key)) }
  })
}

fn revealed_keys(past: Sight) -> Set<Text> {
  if past.stage is not :scored { return Set() }
  Set.of(((past.head.words else []) + (past.belly.words else [])).map(word => words.key(word)))
}
