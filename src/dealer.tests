import ./round { Clue, with_target_at }

type PlayerCount = Int where 3 <= it <= 12

fn players(count: Int) -> List<Text> { List.filled_by(count, i => "player{i}") }

fn pool_of(size: Int) -> List<Word> { List.filled_by(size, i => Word("word{i}")) }

// Deals `count` rounds and plays each of them out.
fn played(player_ids: [Text], pool: [Word], count: Int, seed: Int) -> List<Sight> {
  var history = List<Sight>(), rng = random.new(seed)
  for _ in 0..count {
    dealt = deal(player_ids, pool, history, edit rng)
    finished = dealt.with_clue(dealt.giver_id, Clue { word: "hint" })
      .with_ranking(dealt.head.guesser_id, with_target_at(dealt.head, 1))
      .with_ranking(dealt.belly.guesser_id, with_target_at(dealt.belly, 1))
    history.push(Sight(finished, ""))
  }

  history
}

fn words_in(seen: Sight) -> List<Text> { (seen.head.words else []) + (seen.belly.words else []) }

test "everyone gives once before anyone gives twice" (count: PlayerCount, seed: Int) {
  history = played(players(count), pool_of(20), 2 * count, seed)
  for lap in history.chunks(count) { expect Set.of(lap.map(past => past.giver_id)).size == count }
}

test "nobody ever gets more than two rounds ahead of anyone else" (count: PlayerCount, seed: Int) {
  history = played(players(count), pool_of(20), 30, seed)
  for end in 1..=history.size {
    turns = players(count).map(id => history[..end].count(past => past.has_player(id)))
    expect (turns.max() else 0) - (turns.min() else 0) <= 2
  }
}

test "a newcomer gives next, once everyone else has" (seed: Int) {
  var rng = random.new(seed)
  history = played(players(4), pool_of(20), 4, seed)
  expect deal(players(5), pool_of(20), history, edit rng).giver_id == "player4"
}

test "no word comes back while twenty others are unseen" (seed: Int) {
  history = played(players(3), pool_of(60), 5, seed)
  expect Set.of(history.flat_map(words_in)).size == 50
}

test "the smallest pool doesn't just alternate between its halves" {
  history = played(players(3), pool_of(20), 2, seed: 1)
  expect 10 < Set.of(history.flat_map(words_in)).size < 20
}

test "a target is as likely to be anywhere on its list" {
  history = played(players(3), pool_of(40), 250, seed: 1)
  hands = history.flat_map(past => [copy past.head, copy past.belly])
  place = each(0..5)
  expect 70 <= hands.count(hand => hand.words?.get(place) == hand.target) <= 130
}
