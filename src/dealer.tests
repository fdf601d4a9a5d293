import ./helpers { words_in }
import ./round { Clue, with_target_at }
import ./sight

type PlayerCount = Int where 3 <= it <= 12

fn players(count: Int) -> List<Text> { List.filled_by(count, i => "player{i}") }

fn pool_of(size: Int) -> List<Word> { List.filled_by(size, i => Word("word{i}")) }

// Deals `count` rounds and plays each of them out.
fn played(player_ids: [Text], pool: [Word], count: Int, seed: Int) -> List<Sight> {
  var history = List<Sight>(), rng = random.new(seed)
  for _ in 0..count {
    history.push(revealed(deal(player_ids, pool, history, edit rng)))
  }

  history
}

fn revealed(dealt: Round) -> Sight {
  finished = dealt.with_clue(dealt.giver_id, Clue { word: "hint" })
    .with_ranking(dealt.head.guesser_id, with_target_at(dealt.head, 1))
    .with_ranking(dealt.belly.guesser_id, with_target_at(dealt.belly, 1))
  sight.seen_by(finished, "")
}

test "everyone gives once before anyone gives twice" (count: PlayerCount, seed: Int) {
  history = played(players(count), pool_of(20), 2 * count, seed)
  for run in history.chunks(count) { expect Set.of(run.map(past => past.giver_id)).size == count }
}

// The most rounds that anyone was ever ahead of anyone else.
fn widest_lead(player_ids: [Text], history: [Sight]) -> Int {
  var widest = 0
  for end in 1..=history.size {
    turns = player_ids.map(id => history[..end].count(past => past.has_player(id)))
    widest = max(widest, (turns.max() else 0) - (turns.min() else 0))
  }

  widest
}

test "nobody ever gets more than two rounds ahead of anyone else" (count: PlayerCount, seed: Int) {
  expect widest_lead(players(count), played(players(count), pool_of(20), 30, seed)) <= 2
}

test "six players mix, and still take fair turns" (seed: Int) {
  history = played(players(6), pool_of(20), 30, seed)
  trios = history.map(past => trio_of(past).sorted())
  if not trios[0].any(id => trios[1].has(id)) { expect not trios[..2].has(trios[2]) }
  expect Set.of(trios).size >= 15
  for id in players(6) {
    expect history.count(past => past.giver_id == id) == 5
    expect players(6).all(other => trios.any(trio => trio.has(id) and trio.has(other)))
  }

  expect widest_lead(players(6), history) <= 2
}

test "a newcomer gives next, once everyone else has" (seed: Int) {
  var rng = random.new(seed)
  history = played(players(4), pool_of(20), 4, seed)
  expect deal(players(5), pool_of(20), history, edit rng).giver_id == "player4"
}

test "no word comes back while twenty others are unseen" (seed: Int) {
  history = played(players(3), pool_of(60), 5, seed)
  expect Set.of(history.flat_map(words_in)).size == 50
}

test "the smallest pool doesn't just alternate between its halves" {
  history = played(players(3), pool_of(20), 2, seed: 1)
  expect 10 < Set.of(history.flat_map(words_in)).size < 20
}

test "a target is as likely to be anywhere on its list" {
  history = played(players(3), pool_of(40), 250, seed: 1)
  hands = history.flat_map(past => [copy past.head, copy past.belly])
  place = each(0..5)
  expect 70 <= hands.count(hand => hand.words?.get(place) == hand.target) <= 130
}

// ## Who plays with whom

// `resting` picks who sits out, if that leaves three.
data Turn { is_lap: Bool, is_called_off: Bool, resting: Resting }
type Resting = List<u8> where it.size <= 2
type Turns = List<Turn> where it.size <= 20

fn called_off(dealt: Round) -> Sight { sight.seen_by(Round { ..dealt, is_called_off: true }, "") }

// How many rounds have gone by since the last such one.
fn rounds_since(history: [Sight], is_wanted: fn(Sight) -> Bool) -> Int {
  history.reversed().find_where(is_wanted) else history.size
}

// Tries each other pair of guessers against the one that was dealt in.
fn check_trio(ready: [Text], history: [Sight], trio: [Text]) {
  (giver, guessers) = (trio[0], trio[1..])
  turns = Map.of(ready, id => (id, history.count(past => trio_of(past).has(id))))
  waits = Map.of(ready, id => (id, rounds_since(history, past => trio_of(past).has(id))))
  for id in ready {
    expect rounds_since(history, past => past.giver_id == id)
      <= rounds_since(history, past => past.giver_id == giver)
    if not trio.has(id) { expect guessers.all(guesser => turns[guesser] <= turns[id]) }
  }

  past_trios = history.map(past => trio_of(past).sorted())
  for one in ready {
    for other in ready {
      rivals: List<Text> = [one, other]
      if one >= other or rivals.has(giver) { continue }
      if rivals.map(id => turns[id]).sorted() != guessers.map(id => turns[id]).sorted() { continue }
      dealt_times = past_trios.count(past => past == trio.sorted())
      rival_times = past_trios.count(past => past == (rivals + [giver]).sorted())
      expect dealt_times <= rival_times
      if dealt_times == rival_times {
        expect guessers.map(id => -waits[id]).sorted() <= rivals.map(id => -waits[id]).sorted()
      }
    }
  }
}

test "no pair that was left out had a better right to guess, whatever came before" (
  count: PlayerCount,
  turns: Turns,
  seed: Int,
) {
  var history = List<Sight>(), rng = random.new(seed)
  for turn in turns {
    awake = players(count).filter(id => not turn.resting.any(n => id == "player{n % count}"))
    ready = if awake.size >= 3 { awake } else { players(count) }
    dealt: List<Round> = if turn.is_lap {
      deal_lap(ready, pool_of(130), history, edit rng)
    } else {
      [deal(ready, pool_of(20), history, edit rng)]
    }

    ended = dealt.map(next => if turn.is_called_off { called_off(next) } else { revealed(next) })
    if not turn.is_lap { check_trio(ready, history, trio_of(ended[0])) }
    history += ended
  }
}

// ## What a guesser could predict

// The first round of a game of four, as each of 2,000 seeds deals it.
fn first_deals(pool_size: Int = 20) -> List<Round> {
  (ids, pool) = (players(4), pool_of(pool_size))
  List.filled_by(2000, seed => {
    var rng = random.new(seed)
    deal(ids, pool, [], edit rng)
  })
}

// Whether there are `kinds` different values, and none comes up half or twice as often as it
// should.
fn is_spread_evenly(values: [Text], kinds: Int) -> Bool {
  var counts = Map<Text, Int>()
  for value in values { counts.get_or_insert(value, 0) += 1 }
  fair_share = values.size / kinds
  counts.size == kinds and counts.all((_, count) => fair_share / 2 < count < fair_share * 2)
}

fn target_place(hand: Hand) -> Int { hand.words.find(hand.target) else panic("it's listed") }

test "no two seeds deal the same lists" {
  expect Set.of(first_deals().map(dealt => dealt.head.words + dealt.belly.words)).size == 2000
}

test "where one target is says nothing about where the other is" {
  places = first_deals().map(dealt => "{target_place(dealt.head)} {target_place(dealt.belly)}")
  expect is_spread_evenly(places, kinds: 25)
}

test "any word is as likely as another to be a target, or to be at any place on a list" {
  pool_size = each(20, 50)
  hands = first_deals(pool_size).flat_map(dealt => [copy dealt.head, copy dealt.belly])
  expect is_spread_evenly(hands.map(hand => Text(hand.target)), kinds: pool_size)
  for place in 0..5 {
    expect is_spread_evenly(hands.map(hand => Text(hand.words[place])), kinds: pool_size)
  }
}

test "a word on one list doesn't say which words are on the other" {
  with_it = first_deals().filter(dealt => dealt.head.words.has("word0"))
  others = with_it.flat_map(dealt => dealt.belly.words.map(word => Text(word)))
  expect is_spread_evenly(others, kinds: 19)
}

test "any three players are as likely to start, in any of their roles" {
  trios =
    first_deals().map(dealt => "{dealt.giver_id} {dealt.head.guesser_id} {dealt.belly.guesser_id}")
  expect is_spread_evenly(trios, kinds: 24)
}

// Words that sank to the end of the twenty would be known to be on neither list.
test "a word that was just revealed is as likely as any other of the twenty" {
  history = played(players(3), pool_of(20), 1, seed: 1)
  listed = List.filled_by(400, seed => {
    var rng = random.new(seed)
    dealt = deal(players(3), pool_of(20), history, edit rng)
    (dealt.head.words + dealt.belly.words).map(word => Text(word))
  })

  expect is_spread_evenly(listed.flat_map(drawn => copy drawn), kinds: 20)
}

// ## Laps

fn lap_of(count: Int, pool_size: Int, seed: Int, history: [Sight] = []) -> List<Sight> {
  var rng = random.new(seed)
  deal_lap(players(count), pool_of(pool_size), history, edit rng).map(revealed)
}

fn trio_of(seen: Sight) -> List<Text> {
  [seen.giver_id, seen.head.guesser_id, seen.belly.guesser_id]
}

test "a lap gives everyone each role once, and repeats no word or trio" (seed: Int) {
  for count in 3..=12 {
    lap = lap_of(count, 10 * count + 10, seed)
    for role in 0..3 {
      expect lap.map(seen => trio_of(seen)[role]).sorted() == players(count).sorted()
    }

    expect Set.of(lap.flat_map(words_in)).size == 10 * count
    expect Set.of(lap.map(seen => trio_of(seen).sorted())).size
      == (if count == 3 { 1 } else { count })
  }
}

test "a lap of three draws from the forty words that have rested longest" {
  history = lap_of(5, 60, seed: 1)
  recent = history[3..].flat_map(words_in)
  laps = List.filled_by(100, seed => lap_of(3, 60, seed, history))
  listed = laps.flat_map(lap => lap.flat_map(words_in))
  expect is_spread_evenly(listed, kinds: 40) and not listed.any(word => recent.has(word))
}

test "after a lap, single rounds go to its givers in order" (count: PlayerCount, seed: Int) {
  var history = lap_of(count, 130, seed), rng = random.new(seed)
  for at in 0..count {
    history.push(revealed(deal(players(count), pool_of(130), history, edit rng)))
    expect history.last()?.giver_id == history[at].giver_id
  }
}

test "any trio, and any target, is as likely as another in each round of a lap" {
  laps = List.filled_by(2000, seed => lap_of(4, 50, seed))
  for at in 0..4 {
    expect is_spread_evenly(laps.map(lap => trio_of(lap[at]).join(" ")), kinds: 24)
    expect is_spread_evenly(laps.map(lap => lap[at].belly.target else ""), kinds: 50)
  }
}
