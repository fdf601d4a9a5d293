// Counts the rounds that have used each word of a pool. It goes only by scored rounds, whose lists
// everyone has seen, since a count that rose at the deal would show the host a hidden list.
import ./sight { Sight }
import ./words

// The keys of the words that each round has revealed.
pub type Usage { revealed: List<Set<Text>> }

pub fn Usage.new(history: [Sight]) -> Usage {
  claim every word: Text {
    result.count(word) == history.count(past => has_used(past, word))
  }

  usage = Usage { revealed: history.map(revealed_keys) }
  prove every word: Text {
    usage.count(word) == history.count(past => has_used(past, word))
  } by {
    keys_count_uses(history, usage.revealed, word)
  }

  usage
}

pub fn Usage.count(self, word: Str) -> Int {
  key = words.key(word)
  @revealed.count(keys => keys.has(key))
}

pub spec fn has_used(past: Sight, word: Str) -> Bool {
  past.stage is :scored
    and ((past.head.words is some(head) and any other in head { words.are_same(other, word) })
      or (past.belly.words is some(belly) and any other in belly { words.are_same(other, word) }))
}

// The position in `history` of the last round that used the word, or -1.
pub spec fn last_used(history: [Sight], word: Str) -> Int {
  history.find_last_where(past => has_used(past, word)) else -1
}

fn revealed_keys(past: Sight) -> Set<Text> {
  claim every word: Text { result.has(words.key(word)) == has_used(past, word) }

  if past.stage is not :scored { return Set() }
  Set.of(((past.head.words else []) + (past.belly.words else [])).map(word => words.key(word)))
}

proof fn keys_count_uses(history: [Sight], revealed: [Set<Text>], word: Str) {
  require revealed.size == history.size
  require every at, past in history { revealed[at].has(words.key(word)) == has_used(past, word) }
  claim revealed.count(keys => keys.has(words.key(word)))
    == history.count(past => has_used(past, word))

  if history.size > 0 { keys_count_uses(history[1..], revealed[1..], word) }
}
