import ./round { camping, dealt, dealt_from, Clue, Hand, Round }
import ./sight

fn scored(fresh: Round) -> Round {
  Round {
    ..fresh,
    clue: Clue { word: "hint" },
    head: Hand { ..fresh.head, ranking: fresh.head.words.map(word => Text(word)) },
    belly: Hand { ..fresh.belly, ranking: fresh.belly.words.map(word => Text(word)) },
  }
}

fn counts(pool: List<Text>, played: [Round], viewer_id: Str = "ann") -> List<Int> {
  usage = Usage(played.map(past => sight.seen_by(past, viewer_id)))
  pool.map(word => usage.count(word))
}

test "a word counts once for each scored round that has it on either list" {
  played = [scored(dealt()), scored(dealt_from(camping))]
  expect counts(["owl", "zebra", "moon", "tent"], played) == [1, 0, 2, 1]
  expect counts(["owl"], []) == [0]
}

test "a word has the count of any that it matches, but not of one that it begins with" {
  expect counts(["CAFE", "cafes", "tshirt"], [scored(dealt())]) == [1, 0, 1]
}

test "a round from an early release, which lists two words that now match, counts once" {
  expect counts(["Cat"], [scored(dealt_from(["CAT"] + camping[1..]))]) == [1]
}

test "a round counts for nothing until it's scored, whatever the viewer's role in it" {
  done = scored(dealt())
  half_locked = Round { ..done, belly: dealt().belly }
  hidden = each(dealt(), half_locked, half_locked.called_off())
  expect counts(["owl", "river"], [done, hidden], each("ann", "bo", "cy", "di")) == [1, 1]
}
