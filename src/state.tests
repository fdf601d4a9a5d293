// These tests break each rule in `State.rules` on purpose. The mutations never do, so nothing else
// would notice if a rule were weakened or removed.
import ./round { Clue, clued, dealt, half_locked, scored }

// Ann hosts the game "g", and Bo, Cy and Di have joined it.
fn sample_state() -> State {
  var sample = State {}
  sample.games.insert("g", game_of("ann"))
  for id in ["ann", "bo", "cy", "di"] { sample.seats.insert(("g", id), seat) }
  sample.pools.insert("g", Pool { words: dealt().head.words + dealt().belly.words + spares(11) })
  sample
}

fn spares(count: Int) -> List<Word> { List.filled_by(count, i => Word("spare{i}")) }

const seat = Seat { joined: Moment.epoch() }

fn game_of(host_id: Str) -> Game { Game { name: "Friday", host_id, code: host_id } }

// Returns whether the rules let `user_id` make this edit.
fn is_allowed(user_id: Str, before: State = sample_state(), make_edit: fn(edit State)) -> Bool {
  broken_rule(user_id, before, make_edit) is none
}

// Returns the name of the first rule that the edit breaks.
fn broken_rule(user_id: Str, before: State, make_edit: fn(edit State)) -> Text? {
  var after = copy before, tx = saved_state.fake_tx(user_id, Moment.epoch())
  make_edit(edit after)
  saved_state.run_rules(before, after, edit tx)
  tx.broken_rule.map(rule => "{rule.text()}")
}

test "only you can change your name" {
  expect is_allowed("ann", db => db.names.put("ann", "Ann"))
  expect not is_allowed("bo", db => db.names.put("ann", "Ann"))
}

test "a new name can be seen" {
  expect broken_rule("ann", sample_state(), db => db.names.put("ann", "\u{3164}"))
    == "a new name can be seen"

  var earlier = sample_state()
  earlier.names.put("ann", "\u{3164}")
  expect is_allowed("ann", earlier, db => db.names.put("ann", each("\u{3164}", "Ann")))
  expect not is_allowed("ann", earlier, db => db.names.put("ann", "\u{2800}"))
}

test "only its host can change a game" {
  expect is_allowed("bo", db => db.games.put("new", game_of("bo")))
  expect not is_allowed("bo", db => db.games.put("new", game_of("cy")))
  expect not is_allowed("bo", db => db.games.put("g", game_of("bo")))

  // This game has no other rows, so that only this rule can refuse.
  var bare = State {}
  bare.games.insert("g", game_of("ann"))
  expect not is_allowed("bo", bare, db => db.games.remove("g"))
}

test "nobody is put in a game by someone else" {
  expect is_allowed("ed", db => db.seats.put(("g", "ed"), seat))
  expect not is_allowed(each("ann", "bo"), db => db.seats.put(("g", "ed"), seat))
}

test "only its player or the host changes a seat" {
  expect is_allowed("bo", db => unseat(edit db, "bo"))
  expect is_allowed("ann", db => remove_player(edit db, "bo"))
  expect broken_rule("cy", sample_state(), db => db.seats.remove(("g", "bo")))
    == "only its player or the host changes a seat"
  expect not is_allowed("cy", db => db.seats.put(("g", "bo"), Seat {
    ..seat,
    is_sitting_out: true,
  }))
}

fn unseat(edit db: State, id: Str) {
  db.seats.remove(("g", id))
  db.leavers.put(("g", id), Leaver { first_joined: seat.joined })
}

fn remove_player(edit db: State, id: Str) {
  unseat(edit db, id)
  db.games.put("g", Game { ..game_of("ann"), code: "another" })
}

test "removing a player changes the game's code" {
  expect broken_rule("ann", sample_state(), db => db.seats.remove(("g", "bo")))
    == "removing a player changes the game's code"
}

test "someone who leaves keeps the time they first joined" {
  rule = "someone who leaves keeps the time they first joined"
  later = Leaver { first_joined: seat.joined + 1s }
  expect broken_rule("bo", sample_state(), db => db.seats.remove(("g", "bo"))) == rule
  expect broken_rule("bo", sample_state(), db => db.leavers.put(("g", "bo"), later)) == rule

  var left = sample_state()
  unseat(edit left, "bo")
  expect broken_rule("ann", left, db => db.leavers.put(("g", "bo"), later)) == rule
  expect broken_rule("ann", left, db => db.leavers.remove(("g", "bo"))) == rule
}

fn finished_state() -> State {
  var sample = sample_state()
  sample.games.put("g", Game { ..game_of("ann"), is_finished: true })
  sample
}

test "a finished game is never reopened, but can have a rematch" {
  expect broken_rule("ann", finished_state(), db => db.games.put("g", game_of("ann")))
    == "a finished game is never reopened"
  replayed = Game { ..game_of("ann"), is_finished: true, rematch_code: "next" }
  expect is_allowed("ann", finished_state(), db => db.games.put("g", replayed))
}

test "nobody joins a game that's finished or gone" {
  game_id = each("g", "gone")
  expect broken_rule("ed", finished_state(), db => db.seats.put((game_id, "ed"), seat))
    == "nobody joins a game that's finished or gone"
}

test "a game has room for twelve players" {
  var crowded = sample_state()
  for number in 5..=11 { crowded.seats.insert(("g", "player{number}"), seat) }
  expect is_allowed("ed", crowded, db => db.seats.put(("g", "ed"), seat))
  crowded.seats.insert(("g", "player12"), seat)
  expect broken_rule("ed", crowded, db => db.seats.put(("g", "ed"), seat))
    == "a game doesn't have too many players"
}

// Ann hosts this many games in all.
fn with_hosted(count: Int) -> State {
  var sample = sample_state()
  for number in 2..=count {
    sample.games.insert("g{number}", Game { ..game_of("ann"), code: "code{number}" })
  }

  sample
}

test "nobody starts a 51st game, but a host who has more can still change and delete them" {
  another = Game { ..game_of("ann"), code: "another" }
  expect is_allowed("ann", with_hosted(49), db => db.games.put("new", another))
  expect broken_rule("ann", with_hosted(each(50, 60)), db => db.games.put("new", another))
    == "nobody starts more games than they may host"

  expect is_allowed("bo", with_hosted(60), db => db.games.put("new", game_of("bo")))
  expect is_allowed("ann", with_hosted(60), db => db.games.put("g", another))
  expect is_allowed("ann", with_hosted(60), db => db.games.remove("g2"))
}

test "a host can't leave their own game" {
  expect broken_rule("ann", sample_state(), db => db.seats.remove(("g", "ann")))
    == "a host can't leave their own game"
}

test "only the host changes the pool" {
  expect is_allowed("ann", db => db.pools.put("g", Pool { words: ["owl"] }))
  expect not is_allowed(each("bo", "ed"), db => db.pools.put("g", Pool { words: ["owl"] }))
}

test "no two words of a pool match" {
  twin: Word = each("café", "Café", "cafe", "c-a-f-e")
  expect broken_rule("ann", sample_state(), db => db.pools.put("g", Pool {
    words: ["café", "owl", twin],
  })) == "no two words of a pool match"
}

test "an older release's pool loses the words that have come to match, and no others" {
  older = PoolV1 { words: ["o'clock", "owl", "oʼclock", "kite"] }
  expect Pool.upgrade(older).words == ["o'clock", "owl", "kite"]
}

test "a pool holds 500 words" {
  expect is_allowed("ann", db => db.pools.put("g", Pool { words: spares(500) }))
  expect broken_rule("ann", sample_state(), db => db.pools.put("g", Pool { words: spares(501) }))
    == "a pool isn't too large"
}

// ## Rounds
// In each of these Ann gives the clue, Bo has the head list, and Cy has the belly list.

fn with_round(first: Round) -> State {
  var sample = sample_state()
  sample.rounds.insert(("g", 1), Private("g", first))
  sample
}

fn may_deal(before: State, number: Int, next: Round) -> Bool {
  is_allowed("ann", before, db => db.rounds.insert(("g", number), Private("g", next)))
}

fn may_change(user_id: Str, was: Round, now: Round) -> Bool {
  is_allowed(user_id, with_round(was), db => db.rounds.put(("g", 1), Private("g", now)))
}

test "a round is only removed with its game" {
  expect not is_allowed("ann", with_round(scored(5, 5)), db => db.rounds.remove(("g", 1)))
}

test "a round is dealt to the game's players, from its pool" {
  expect may_deal(sample_state(), 1, dealt())
  expect not may_deal(sample_state(), 1, each(clued(), dealt().called_off(), Round {
    ..dealt(),
    giver_id: "ed",
  }))

  var resting = sample_state()
  resting.seats.put(("g", each("ann", "bo", "cy")), Seat { ..seat, is_sitting_out: true })
  expect not may_deal(resting, 1, dealt())

  var short = sample_state()
  gone = each("kite", "piano")
  _ = short.pools.update("g", pool => pool.words.retain(word => word != gone))
  expect not may_deal(short, 1, dealt())
}

fn broken_by_deal(user_id: Str, before: State, number: Int) -> Text? {
  broken_rule(user_id, before, db => db.rounds.insert(("g", number), Private("g", dealt())))
}

test "no two of a round's ten words match" {
  twin: Word = each("CAFE", "Kite")
  head = Hand { ..dealt().head, words: ["kite", "moon", "owl", "T-shirt", twin] }
  twinned = Private("g", Round { ..dealt(), head })
  expect broken_rule("ann", sample_state(), db => db.rounds.insert(("g", 1), twinned))
    == "no two of a round's ten words match"
}

test "only a player deals, and the host deals first" {
  rule = "only a player deals, and the host deals first"
  expect broken_by_deal(each("bo", "ed"), sample_state(), 1) == rule
  expect broken_by_deal("ed", with_round(scored(1, 1)), 2) == rule
  expect broken_by_deal("di", with_round(scored(1, 1)), 2) is none
}

test "a deal needs twenty words, and a game has a hundred rounds" {
  rule = "a deal needs enough words, and a round to spare"
  var sample = sample_state()
  sample.pools.put("g", Pool { words: dealt().head.words + dealt().belly.words + spares(9) })
  expect broken_by_deal("ann", sample, 1) == rule

  sample.pools.put("g", Pool { words: dealt().head.words + dealt().belly.words + spares(10) })
  for number in 1..=99 {
    sample.rounds.insert(("g", number), Private("g", scored(1, 1)))
  }

  expect broken_by_deal("ann", sample, 100) is none
  sample.rounds.insert(("g", 100), Private("g", scored(1, 1)))
  expect broken_by_deal("ann", sample, 101) == rule
}

test "a round doesn't stay in play once one of its trio has left" {
  rule = "a round doesn't stay in play once one of its trio has left"
  playing = Round { ..half_locked(1), giver_id: "di" }
  id = each("bo", "cy", "di")
  expect broken_rule(id, with_round(playing), db => db.seats.remove(("g", id))) == rule
  expect broken_rule("ann", with_round(playing), db => remove_player(edit db, id)) == rule
  expect is_allowed(id, with_round(playing), db => {
    unseat(edit db, id)
    db.rounds.put(("g", 1), Private("g", playing.called_off()))
  })
}

test "a watcher can leave in mid-round, and anyone but the host between rounds" {
  expect is_allowed("di", with_round(clued()), db => unseat(edit db, "di"))
  expect is_allowed("bo", with_round(scored(1, 1)), db => unseat(edit db, "bo"))
}

test "a round is only dealt once the one before it is over" {
  expect may_deal(with_round(each(scored(1, 1), dealt().called_off())), 2, dealt())
  expect not may_deal(with_round(half_locked(1)), 2, dealt())
  expect not may_deal(with_round(scored(1, 1)), 3, dealt())
}

test "a round's lap, trio, lists and targets never change" {
  changed = each(
    Round { ..dealt(), lap_start: 1 },
    Round { ..dealt(), giver_id: "di" },
    Round { ..dealt(), head: Hand { ..dealt().head, target: "owl" } },
    Round { ..dealt(), belly: Hand { ..dealt().belly, guesser_id: "di" } },
    Round { ..dealt(), belly: Hand { ..dealt().belly, words: dealt().belly.words.reversed() } },
  )
  expect not may_change("ann", dealt(), changed)
}

test "only the giver gives the clue, and only once" {
  expect may_change("ann", dealt(), clued())
  expect not may_change("bo", dealt(), clued())
  expect not may_change("ann", clued(), Round { ..dealt(), clue: Clue { word: "holes" } })
}

test "a new clue isn't too close to a listed word" {
  word: words.SingleWord = each("MOON", "cafe", "moons", "pia")
  expect not may_change("ann", dealt(), Round { ..dealt(), clue: Clue { word } })
}

test "a saved round plays on, though its clue would now be refused" {
  saved = Round { ..half_locked(2), clue: Clue { word: "moons" } }
  locked = saved.with_ranking("cy", round.with_target_at(saved.belly, 1))
  expect may_change("cy", saved, locked) and locked.points() == 3
}

test "only its guesser locks a ranking, and only once" {
  expect may_change("bo", clued(), half_locked(5))
  expect not may_change(each("ann", "cy"), clued(), half_locked(5))
  expect not may_change("bo", half_locked(5), each(half_locked(1), clued(), scored(5, 1)))
}

test "only the host or its trio calls a round off" {
  without_host = Round { ..dealt(), giver_id: "di" }
  expect may_change(each("ann", "bo", "di"), without_host, without_host.called_off())
  expect not may_change("di", dealt(), dealt().called_off())
}

test "a round that's over never changes" {
  expect not may_change("ann", dealt().called_off(), each(dealt(), clued().called_off()))
}

test "a finished game has no round in play" {
  finished = Game { ..game_of("ann"), is_finished: true }
  expect is_allowed("ann", with_round(scored(1, 1)), db => db.games.put("g", finished))
  expect not is_allowed("ann", with_round(clued()), db => db.games.put("g", finished))

  expect not may_deal(finished_state(), 1, dealt())
}

test "an earlier round that's in play holds up a leaver and the finish, as the latest does" {
  var sample = with_round(clued())
  sample.rounds.insert(("g", 2), Private("g", scored(1, 1)))
  expect broken_rule("bo", sample, db => unseat(edit db, "bo"))
    == "a round doesn't stay in play once one of its trio has left"

  finished = Game { ..game_of("ann"), is_finished: true }
  expect broken_rule("ann", sample, db => db.games.put("g", finished))
    == "a finished game has no round in play"
}

test "a deleted game leaves nothing behind" {
  forgotten = each("nothing", "pool", "seat", "leaver", "round")
  var before = with_round(dealt())
  unseat(edit before, "ed")
  is_saved = is_allowed("ann", before, db => {
    db.games.remove("g")
    for id in ["ann", "bo", "cy"] { db.seats.remove(("g", id)) }
    if forgotten != "pool" { db.pools.remove("g") }
    if forgotten != "seat" { db.seats.remove(("g", "di")) }
    if forgotten != "leaver" { db.leavers.remove(("g", "ed")) }
    if forgotten != "round" { db.rounds.remove(("g", 1)) }
  })

  expect is_saved == (forgotten == "nothing")
}

// ## Laps

// Each has a giver, a head guesser and a belly guesser.
const circle: List<Text> = ["ann bo cy", "bo cy di", "cy di ann", "di ann bo"]

fn lap_of(trios: [Text] = circle, start: Int = 1) -> List<Round> {
  List.filled_by(trios.size, at => {
    (ids, listed) = (trios[at].words().list(), copy spares(70)[10 * at..])
    Round {
      giver_id: ids[0],
      head: Hand { guesser_id: ids[1], words: copy listed[..5], target: listed[0] },
      belly: Hand { guesser_id: ids[2], words: copy listed[5..10], target: listed[5] },
      lap_start: start,
    }
  })
}

fn broken_by_lap(lap: [Round], take before: State = sample_state(), pool_size: Int = 50) -> Text? {
  before.pools.put("g", Pool { words: spares(pool_size) })
  broken_rule("ann", before, db => {
    for next in lap {
      db.rounds.insert(("g", db.rounds.size() + 1), Private("g", next))
    }
  })
}

test "rounds are only in play together if they're of one lap" {
  rule = "a deal is one round or one lap, with the next numbers"
  waiting = "nothing is dealt while a round is in play"
  expect broken_by_lap(lap_of(start: 2), with_round(scored(1, 1))) is none
  expect broken_by_lap(lap_of(start: 2), with_round(clued())) == waiting
  expect broken_by_lap(lap_of(start: 1), with_round(scored(1, 1))) == rule

  var mixed = lap_of()
  mixed[each(0..4)].lap_start = each(none, some(4))
  expect broken_by_lap(mixed) == rule

  var half_over = with_round(clued())
  half_over.rounds.insert(("g", 2), Private("g", scored(1, 1)))
  expect broken_by_deal("ann", half_over, 3) == waiting
}

test "a lap gives each ready player each role once" {
  expect broken_by_lap(lap_of()) is none
  last: List<Text> =
    each([], ["cy ann bo"], ["di cy bo"], ["di ann cy"], ["di ann bo", "di bo ann"])
  expect broken_by_lap(lap_of(circle[..3] + last)) == "a lap gives each ready player each role once"
}

test "a lap of four or more repeats no trio" {
  expect broken_by_lap(lap_of(["ann bo cy", "cy di ann", "bo ann di", "di cy bo"])) is none

  var six = sample_state()
  for id in ["ed", "flo"] { six.seats.insert(("g", id), seat) }
  two_circles =
    lap_of(["ann bo cy", "bo cy ann", "cy ann bo", "di ed flo", "ed flo di", "flo di ed"])
  expect broken_by_lap(two_circles, six, pool_size: 70) == "a lap of four or more repeats no trio"
}

test "a lap lists no word twice, and has ten to spare" {
  rule = "a lap lists no word twice, and has ten to spare"
  expect broken_by_lap(lap_of(), pool_size: 49) == rule

  var lap = lap_of()
  lap[3] = Round { ..lap[3], belly: Hand { ..lap[0].head, guesser_id: "bo" } }
  expect broken_by_lap(lap) == rule
}
