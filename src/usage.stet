// How many rounds have used each word of a pool, and which did last. It goes only by scored rounds,
// whose lists everyone has seen, since a count that rose at the deal would show the host a hidden
// list.
import ../share/round_state { Sight }
import ./words

// The keys of the words that each round has revealed.
pub type Usage { revealed: List<Set<Text>> }

pub fn Usage.new(history: [Sight]) -> Usage {
  claim every word: Text {
    result.count(word) == history.count(past => has_used(past, word))
  }

  claim every word: Text { result.last_use(word) == last_used(history, word) }

  usage = Usage { revealed: history.map(revealed_keys) }
  prove every word: Text {
    usage.count(word) == history.count(past => has_used(past, word))
  } by {
    keys_count_uses(history, usage.revealed, word)
  }

  prove every word: Text { usage.last_use(word) == last_used(history, word) } by {
    keys_find_last_use(history, usage.revealed, word)
  }

  usage
}

pub fn Usage.count(self, word: Str) -> Int {
  key = words.key(word)
  @revealed.count(keys => keys.has(key))
}

pub fn Usage.last_use(self, word: Str) -> Int {
  key = words.key(word)
  @revealed.find_last_where(keys => keys.has(key)) else -1
}

pub spec fn has_used(past: Sight, word: Str) -> Bool {
  past.stage is :scored
    and ((past.head.words is some(head) and any other in head { words.are_same(other, word) })
      or (past.belly.words is some(belly) and any other in belly { words.are_same(other, word) }))
}

// The position in `history` of the last round that used the word, or -1.
pub spec fn last_used(history: [Sight], word: Str) -> Int {
  history.find_last_where(past => has_used(past, word)) else -1
}

fn revealed_keys(past: Sight) -> Set<Text> {
  claim every word: Text { result.has(words.key(word)) == has_used(past, word) }

  if past.stage is not :scored { return Set() }
  Set.of(((past.head.words else []) + (past.belly.words else [])).map(word => words.key(word)))
}

proof fn keys_count_uses(history: [Sight], revealed: [Set<Text>], word: Str) {
  require revealed.size == history.size
  require every at, past in history { revealed[at].has(words.key(word)) == has_used(past, word) }
  claim revealed.count(keys => keys.has(words.key(word)))
    == history.count(past => has_used(past, word))

  if history.size > 0 { keys_count_uses(history[1..], revealed[1..], word) }
}

proof fn keys_find_last_use(history: [Sight], revealed: [Set<Text>], word: Str) {
  require revealed.size == history.size
  require every at, past in history { revealed[at].has(words.key(word)) == has_used(past, word) }
  claim revealed.find_last_where(keys => keys.has(words.key(word)))
    == history.find_last_where(past => has_used(past, word))
}
