// Plays generated games through the real exports and through a plain model of NOTES.md. The proofs
// mostly say what's refused, so this also notices a fair move that isn't let through.
import calls { Seen }
import clock { FakeRandom }
import unicode
import server/backend { Change, Tx }
import server/saved_state
import ../share/round_state { Sight }
import ./endings
import ./game_view { GameView }
import ./games
import ./players
import ./pool { Counted }
import ./rounds { Kind }
import ./scores { Tally }
import ./state { State }

// Ann hosts. Bo, Cy and Di have joined, and Ed hasn't.
type Person = ann | bo | cy | di | ed

type Act =
  | join
  | leave
  | remove(Person)
  | set_sitting_out(Person, Bool)
  | deal(Kind)
  | give_clue(Back)
  | lock(Back)
  | call_off(Back)
  | call_off_lap(Back)
  | remove_used
  | refill
  | finish

// Picks a round by how far it is before the latest.
type Back = Int where 0 <= it <= 3

// Few acts by chance are the ones that a round is waiting for, so `play_on` makes up to four.
type Step = act(Person, Act) | play_on(Moves, Kind, Back)
type Moves = Int where 1 <= it <= 4
type Steps = List<Step> where it.size <= 40

// The name on someone's account, how it's shown, and how it's compared.
table Name | typed: Str    | shown: Str   | plain: Str {
  bo       | "Bo"          | "Bo"         | "bo"
  padded   | " bO "        | "bO"         | "bo"
  blank    | "Bo\u{2800}"  | "Bo\u{2800}" | "bo"
  reversed | "\u{202e}oB"  | "oB"         | "ob"
  numbered | "Bo (2)"      | "Bo (2)"     | "bo (2)"
  other    | "Éa"          | "Éa"         | "éa"
  lower    | "éa"          | "éa"         | "éa"
  hebrew   | "דנה\u{2069}" | "דנה"        | "דנה"
}

// One for each Person.
type Names = [Name; 5]

// That's enough for a lap of four, but not of five.
const first_pool: List<Text> = List.filled_by(50, i => "w{i}")

// A refill offers the same words again, in capitals.
const refill: List<Text> = List.filled_by(50, i => "W{i}")

// ## The model

data ModelRound {
  giver: Person,
  guessers: List<Person>,
  words: List<Text>,
  lap_start: Int?,
  has_clue: Bool = false,
  locked: List<Person> = [],
  is_called_off: Bool = false,
}

fn ModelRound.has(self, who: Person) -> Bool { who == @giver or @guessers.has(who) }

fn ModelRound.is_revealed(self) -> Bool { @locked.size == 2 }

fn ModelRound.is_in_play(self) -> Bool { not @is_called_off and not @is_revealed() }

fn ModelRound.awaited(self) -> List<Person> {
  if @is_called_off { return [] }
  if @has_clue { @guessers.filter(who => not @locked.has(who)) } else { [@giver] }
}

data Model {
  names: Names,
  arrivals: List<Person> = [:ann, :bo, :cy, :di],
  seated: List<Person> = [:ann, :bo, :cy, :di],
  resting: List<Person> = [],
  pool: List<Text> = first_pool,
  played: List<ModelRound> = [],
  is_finished: Bool = false,
}

fn Model.is_quiet(self) -> Bool { not @played.any(round => round.is_in_play()) }

fn Model.round(self, back: Back) -> ModelRound? { @played.get(@played.size - 1 - back) }

fn Model.ready(self) -> List<Person> { @seated.filter(who => not @resting.has(who)) }

fn Model.scored_rounds(self, who: Person) -> Int {
  @played.count(round => round.is_revealed() and round.has(who))
}

// How often each of the pair has been dealt in, and then how often all three have been together.
fn Model.turns_had(self, giver: Person, pair: [Person]) -> (List<Int>, Int) {
  (
    pair.map(who => @played.count(round => round.has(who))).sorted(),
    @played.count(round => round.has(giver) and pair.all(who => round.has(who))),
  )
}

fn Model.uses(self, word: Str) -> Int {
  @played.count(round => round.is_revealed() and has_match(round.words, word))
}

fn Model.last_use(self, word: Str) -> Int {
  @played.find_last_where(round => round.is_revealed() and has_match(round.words, word)) else -1
}

fn has_match(listed: [Text], word: Str) -> Bool {
  listed.any(other => other.equals_no_case_ascii(word))
}

// In the order that they first came, each takes the lowest number that makes their label a new one.
fn Model.label(self, who: Person) -> Text {
  var taken = List<Text>()
  for arrival in @arrivals {
    name = @names[Int(arrival)]
    suffixes: List<Text> = ["", " (2)", " (3)", " (4)", " (5)"]
    suffix = suffixes.first_where(end => not taken.has("{name.plain}{end}")) else never
    label = "{name.shown}{suffix}"
    if arrival == who {
      return if name is :hebrew { "\u{2068}{label}\u{2069}" } else { label }
    }

    taken.push("{name.plain}{suffix}")
  }

  panic("{who.name} has never been in the game")
}

fn Model.allows(self, who: Person, act: Act) -> Bool {
  if not @seated.has(who) { return act is :join and not @is_finished }
  is_host = who is :ann
  match act {
    :join => true
    :leave => not is_host
    :remove(other) => is_host and other is not :ann
    :set_sitting_out(other, _) => @seated.has(other) and (is_host or other == who)
    :deal(kind) => @is_quiet()
      and not @is_finished
      and @ready().size >= 3
      and (is_host or not @played.is_empty())
      and @pool.size >= (if kind is :single { 20 } else { 10 * @ready().size + 10 })
    :give_clue(back) =>
      @round(back) is some(round) and not round.has_clue and round.awaited().has(who)
    :lock(back) => @round(back) is some(round) and round.has_clue and round.awaited().has(who)
    // Calling a round off a second time does no harm.
    :call_off(back) =>
      @round(back) is some(round) and not round.is_revealed() and (is_host or round.has(who))
    :call_off_lap(_) | :remove_used | :refill => is_host
    :finish => is_host and @is_quiet()
  }
}

// The model doesn't pick a trio or its words, so it takes those from what each giver then sees.
fn Model.apply(edit self, who: Person, act: Act, dealt: [Sight]) {
  last = @played.size - 1
  match act {
    :join => {
      @seated.push_unique(who)
      @arrivals.push_unique(who)
    }
    :leave => @unseat(who)
    :remove(other) => @unseat(other)
    :set_sitting_out(other, is_out) => {
      @resting.retain(resting => resting != other)
      if is_out { @resting.push(other) }
    }
    :deal(kind) => @deal(kind, dealt)
    :give_clue(back) => @played[last - back].has_clue = true
    :lock(back) => @played[last - back].locked.push(who)
    :call_off(back) => @played[last - back].is_called_off = true
    :call_off_lap(back) => for edit round in @played {
      if round.is_in_play() and round.lap_start == last + 1 - back { round.is_called_off = true }
    }
    :remove_used => @pool = @pool.filter(word => @uses(word) == 0)
    :refill => @pool += refill.filter(word => not has_match(@pool, word))
    :finish => @is_finished = true
  }
}

fn trio_of(dealt: Sight) -> List<Person> {
  [person(dealt.giver_id), person(dealt.head.guesser_id), person(dealt.belly.guesser_id)]
}

fn Model.deal(edit self, kind: Kind, dealt: [Sight]) {
  trios = dealt.map(trio_of)
  expect trios.all(trio => trio.all(member => @ready().has(member)))
  if kind is :single {
    expect trios.size == 1
    (giver, guessers) = (trios[0][0], copy trios[0][1..])
    others = @ready().filter(who => who != giver)
    for one in others {
      for other in others.filter(who => who != one) {
        expect @turns_had(giver, guessers) <= @turns_had(giver, [one, other])
      }
    }
  } else {
    for role in 0..3 {
      expect @ready().all(who => trios.count(trio => trio[role] == who) == 1)
    }
  }

  // The lists come from the words that have rested longest.
  rests = @pool.map(word => @last_use(word)).sorted()
  latest = rests[if kind is :single { 19 } else { 10 * trios.size + 9 }]
  lap_start = if kind is :lap { some(@played.size + 1) } else { none }
  for at, trio in trios {
    words = (dealt[at].head.words else never) + (dealt[at].belly.words else never)
    expect words.all(word => @last_use(word) <= latest)
    @played.push(ModelRound { giver: trio[0], guessers: copy trio[1..], words, lap_start })
  }
}

fn Model.unseat(edit self, who: Person) {
  for edit round in @played {
    if round.is_in_play() and round.has(who) { round.is_called_off = true }
  }

  @seated.retain(other => other != who)
  @resting.retain(other => other != who)
}

// A move in the chosen round, or else in another that's in play, or else a deal.
fn Model.next_move(self, kind: Kind, chosen: Back) -> (Person, Act) {
  for back in [chosen, 0, 1, 2, 3] {
    round = @round(back) else continue
    who = round.awaited().first() else continue
    return (who, if round.has_clue { :lock(back) } else { :give_clue(back) })
  }

  (:ann, :deal(kind))
}

fn person(id: Str) -> Person { Person.from_name(id) else panic("{id} isn't a person") }

// ## The real thing

type RealGame { db: State, id: Text, now: Moment = Moment.epoch() }

fn RealGame.new(names: Names = [Name.bo; 5]) -> RealGame {
  var db = State {}, tx = saved_state.fake_tx("ann", Moment.epoch())
  for who in Person.all {
    db.names.put(who.name, state.UserName(names[Int(who)].typed))
  }

  id = games.create(edit db, edit tx, "Friday", "CODE")
  _ = pool.add(edit db, edit tx, id, first_pool.join(" "))
  var real = RealGame { db, id }
  for guest in [Person.bo, :cy, :di] { expect real.accepts(guest, :join) }
  real
}

fn RealGame.seen_by(self, who: Person) -> GameView {
  game_view.show(backend.fake_user(who.name), @db, @id)
}

fn RealGame.pool_seen_by(self, who: Person) -> List<Counted> {
  pool.list(backend.fake_user(who.name), @db, @id)
}

// Each round after the first `count`, as its giver sees it.
fn RealGame.dealt_after(self, count: Int) -> List<Sight> {
  givers = @seen_by(:ann).rounds[count..].map(seen => person(seen.giver_id))
  List.filled_by(givers.size, at => @seen_by(givers[at]).rounds[count + at])
}

// As on the server, a refused call changes nothing, and any other has to pass the rules.
fn RealGame.accepts(edit self, who: Person, act: Act) -> Bool {
  @now += 1s
  var after = copy @db, tx = saved_state.fake_tx(who.name, @now)
  @send(edit after, edit tx, act) catch _ { return false }
  saved_state.run_rules(@db, after, edit tx)
  expect tx.broken_rule is none
  @db = after
  true
}

fn RealGame.send(self, edit db: State, edit tx: Tx, act: Act) {
  (user, game) = (backend.fake_user(tx.user_id), @seen_by(:ann))
  number = game.rounds.size
  match act {
    :join => _ = players.join(edit db, edit tx, game.code)
    :leave => players.leave(edit db, edit tx, @id)
    :remove(other) => players.remove(user, @id, other.name).value.save(user, edit db, edit tx)
    :set_sitting_out(other, is_out) => {
      players.set_sitting_out(edit db, edit tx, @id, other.name, is_out)
    }
    :deal(kind) => rounds.deal(user, @id, number + 1, kind).value.save(user, edit db, edit tx)
    :give_clue(back) => rounds.give_clue(edit db, edit tx, @id, number - back, "hint")
    :lock(back) =>
      rounds.lock(edit db, edit tx, @id, number - back, @own_list(person(user.id), back))
    :call_off(back) => rounds.call_off(edit db, edit tx, @id, number - back)
    :call_off_lap(back) => rounds.call_off_lap(edit db, edit tx, @id, number - back)
    :remove_used => {
      used = @pool_seen_by(:ann).filter(entry => entry.count > 0).map(entry => entry.word)
      pool.remove_used(edit db, edit tx, @id, Seen.of(used))
    }
    :refill => _ = pool.add(edit db, edit tx, @id, refill.join(" "))
    :finish => endings.finish(edit db, edit tx, @id)
  }
}

fn RealGame.own_list(self, who: Person, back: Back) -> List<Text> {
  seen = @seen_by(who).rounds.reversed().get(back) else return []
  (if seen.role is :belly { seen.belly.words } else { seen.head.words }) else []
}

// ## The comparison

fn compare(real: RealGame, model: Model, who: Person) {
  if who is :ann {
    expect real.pool_seen_by(who)
      == model.pool.reversed().map(word => Counted { word, count: model.uses(word) })
  } else {
    expect real.pool_seen_by(who) fails _
  }

  if not model.seated.has(who) {
    expect real.seen_by(who) fails _
    return
  }

  game = real.seen_by(who)
  compare_labels(real, model, who)
  expect game.is_finished == model.is_finished and game.rounds.size == model.played.size
  expect game.seats.size == model.seated.size
  for other in Person.all {
    (has_left, scored) = (not model.seated.has(other), model.scored_rounds(other))
    rows = game.standings.filter(row => row.id == other.name)
    expect rows.size == (if has_left and scored == 0 { 0 } else { 1 })
    expect rows.all(row => row.has_left == has_left and row.tally.rounds == scored)
  }

  expect (game.deal_refusal is none) == model.allows(who, :deal(:single))
  expect (game.lap_refusal is none) == model.allows(who, :deal(:lap))
  expect game.is_your_turn == model.played.any(round => round.awaited().has(who))
  expect game.is_your_turn
    == (games.mine(backend.fake_user(who.name), real.db)[0].progress is :your_turn)
  for index, seen in game.rounds {
    round = model.played[index]
    sees_all = round.is_revealed() or who == round.giver
    expect (seen.stage is :called_off) == round.is_called_off and seen.lap_start == round.lap_start
    for hand in [copy seen.head, copy seen.belly] {
      expect (hand.words is not none) == (sees_all or hand.guesser_id == who.name)
      expect (hand.target is not none) == sees_all
    }

    // The list of games only looks at the latest deal, and counts on the earlier ones being over.
    if seen.is_in_play() {
      expect index + 1 >= (game.rounds.last()?.lap_start else game.rounds.size)
        and not game.is_finished
      expect game.seats.count(seat => seen.has_player(seat.id)) == 3
    }
  }
}

fn compare_labels(real: RealGame, model: Model, who: Person) {
  (user, game) = (backend.fake_user(who.name), real.seen_by(who))
  for seat in game.seats { expect seat.name == model.label(person(seat.id)) }
  for row in game.standings { expect row.name == model.label(person(row.id)) }
  for id, label in game.names { expect label == model.label(person(id)) }
  expect games.mine(user, real.db)[0].player_names == model.seated.map(other => model.label(other))
  expect game.host_name == model.label(:ann)
  expect players.invitation(user, real.db, game.code).host_name == model.label(:ann)

  // Whatever the numbers are, no two people look the same.
  expect Set.of(game.standings.map(row => unicode.lower(row.name))).size == game.standings.size
}

// All that the points and the awards are worked out from.
fn results(real: RealGame) -> Map<Text, Tally> {
  rows = real.seen_by(:ann).standings.filter(row => row.tally.rounds > 0)
  Map.of(rows, row => (row.id, row.tally))
}

fn take_act(edit real: RealGame, edit model: Model, who: Person, act: Act) {
  (is_allowed, before) = (model.allows(who, act), results(real))
  expect real.accepts(who, act) == is_allowed
  if act is not :lock(..) { expect results(real) == before }
  if is_allowed { model.apply(who, act, real.dealt_after(model.played.size)) }
  for viewer in Person.all { compare(real, model, viewer) }
}

test "a game allows and shows what a plain model of its rules does" (names: Names, steps: Steps) {
  set_time_limit(2m)
  var real = RealGame(names), model = Model { names }
  for step in steps {
    match step {
      :act(who, act) => take_act(edit real, edit model, who, act)
      :play_on(count, kind, back) => for _ in 0..count {
        (who, act) = model.next_move(kind, back)
        take_act(edit real, edit model, who, act)
      }
    }
  }
}

// ## Rematches

type RematchStep = play_again | follow(Person) | leave(Person) | remove(Person) | delete
type RematchSteps = List<RematchStep> where it.size <= 20

// `is_invited` is whether the old game's players may still let themselves in.
data ModelRematch { id: Text, seated: List<Person> = [:ann], is_invited: Bool = true }

fn take_step(edit real: RealGame, edit rematch: ModelRematch?, step: RematchStep) {
  who = if step is :follow(guest) | :leave(guest) { guest } else { Person.ann }
  (user, now) = (backend.fake_user(who.name), Moment.epoch() + real.db.games.size() * 1s)
  var tx = saved_state.fake_tx(who.name, now)
  if step is :play_again {
    id = endings.rematch(user, real.id).value.save(user, edit real.db, edit tx)
    if rematch is none { rematch = ModelRematch { id } }
    expect rematch?.id == id
    return
  }

  var next = copy rematch else return
  match step {
    :follow(_) if who is not :ed and real.seen_by(who).rematch_code is some(code) => {
      expect players.join(edit real.db, edit tx, code) == next.id
      if not next.seated.has(who) { next.seated.push(who) }
    }
    :leave(_) if who is not :ann and next.seated.has(who) => {
      players.leave(edit real.db, edit tx, next.id)
      next.seated.retain(other => other != who)
    }
    :remove(guest) if guest is not :ann => {
      players.remove(user, next.id, guest.name).value.save(user, edit real.db, edit tx)
      next.seated.retain(other => other != guest)
      next.is_invited = false
    }
    :delete => endings.delete(edit real.db, edit tx, next.id)
    else => {}
  }

  rematch = if step is :delete { none } else { next }
}

// Generated random numbers are mostly 0, and would make the same code twice.
test "a game has one rematch, and leads to it just those who may be there" (steps: RematchSteps)
    with Random = FakeRandom() {
  var real = RealGame(), rematch: ModelRematch? = none
  expect real.accepts(:ann, :finish)
  for step in steps {
    take_step(edit real, edit rematch, step)
    expect real.db.games.size() == (if rematch is none { 1 } else { 2 })
    for who in [Person.ann, :bo, :cy, :di] {
      may_follow = rematch is some(next) and (next.is_invited or next.seated.has(who))
      expect (real.seen_by(who).rematch_code is not none) == may_follow
    }
  }
}

test "a rematch that the first release saved is still found, by its code" {
  var real = RealGame(), rematch: ModelRematch? = none
  expect real.accepts(:ann, :finish)
  take_step(edit real, edit rematch, :play_again)
  _ = real.db.games.update(real.id, game => game.rematch_id = none)
  take_step(edit real, edit rematch, :play_again)
  take_step(edit real, edit rematch, :follow(:bo))
  expect rematch?.seated == [Person.ann, :bo]
}
