// Plays generated games through the real exports and through a plain model of NOTES.md. The proofs
// mostly say what's refused, so this also notices a fair move that isn't let through.
import clock { FakeRandom }
import unicode
import server/backend { Change, Tx }
import server/saved_state
import ./endings
import ./game_view { GameView }
import ./games
import ./players
import ./pool
import ./rounds
import ./scores { Tally }
import ./state { State }

// Ann hosts. Bo, Cy and Di have joined, and Ed hasn't.
type Person = ann | bo | cy | di | ed

type Act =
  | join
  | leave
  | remove(Person)
  | set_sitting_out(Person, Bool)
  | deal
  | give_clue
  | lock
  | call_off
  | finish

// Few acts by chance are the ones that a round is waiting for, so `play_on` makes up to four.
type Step = act(Person, Act) | play_on(Moves)
type Moves = Int where 1 <= it <= 4
type Steps = List<Step> where it.size <= 40

// The name on someone's account, and what's left of that without its capitals and outer spaces.
table Name | typed: Str | plain: Str {
  bo       | "Bo"       | "bo"
  padded   | " bO "     | "bo"
  numbered | "Bo (2)"   | "bo (2)"
  other    | "Éa"       | "éa"
  lower    | "éa"       | "éa"
}

// One for each Person.
type Names = [Name; 5]

// ## The model

data ModelRound {
  giver: Person,
  guessers: List<Person>,
  has_clue: Bool = false,
  locked: List<Person> = [],
  is_called_off: Bool = false,
}

fn ModelRound.has(self, who: Person) -> Bool { who == @giver or @guessers.has(who) }

fn ModelRound.is_revealed(self) -> Bool { @locked.size == 2 }

data Model {
  names: Names,
  arrivals: List<Person> = [:ann, :bo, :cy, :di],
  seated: List<Person> = [:ann, :bo, :cy, :di],
  resting: List<Person> = [],
  played: List<ModelRound> = [],
  is_finished: Bool = false,
}

fn Model.in_play(self) -> ModelRound? {
  latest = try @played.last()
  if latest.is_called_off or latest.is_revealed() { none } else { latest }
}

fn Model.ready(self) -> List<Person> { @seated.filter(who => not @resting.has(who)) }

fn Model.scored_rounds(self, who: Person) -> Int {
  @played.count(round => round.is_revealed() and round.has(who))
}

// In the order that they first came, each takes the lowest number that makes their label a new one.
fn Model.label(self, who: Person) -> Text {
  var taken = List<Text>()
  for arrival in @arrivals {
    name = @names[Int(arrival)]
    suffixes: List<Text> = ["", " (2)", " (3)", " (4)", " (5)"]
    suffix = suffixes.first_where(end => not taken.has("{name.plain}{end}")) else never
    if arrival == who { return "{name.typed.trim()}{suffix}" }
    taken.push("{name.plain}{suffix}")
  }

  panic("{who.name} has never been in the game")
}

fn Model.allows(self, who: Person, act: Act) -> Bool {
  if not @seated.has(who) { return act is :join and not @is_finished }
  (current, is_host) = (@in_play(), who is :ann)
  match act {
    :join => true
    :leave => not is_host
    :remove(other) => is_host and other is not :ann
    :set_sitting_out(other, _) => @seated.has(other) and (is_host or other == who)
    :deal => current is none
      and not @is_finished
      and @ready().size >= 3
      and (is_host or not @played.is_empty())
    :give_clue => current is some(round) and round.giver == who and not round.has_clue
    :lock => current is some(round)
      and round.has_clue
      and round.guessers.has(who)
      and not round.locked.has(who)
    // Calling a round off a second time does no harm.
    :call_off =>
      @played.last() is some(round) and not round.is_revealed() and (is_host or round.has(who))
    :finish => is_host and current is none
  }
}

// The model doesn't pick a trio, so it takes that from what the host sees afterward.
fn Model.apply(edit self, who: Person, act: Act, shown: GameView) {
  last = @played.size - 1
  match act {
    :join => {
      @seated.push_unique(who)
      @arrivals.push_unique(who)
    }
    :leave => @unseat(who)
    :remove(other) => @unseat(other)
    :set_sitting_out(other, is_out) => {
      @resting.retain(resting => resting != other)
      if is_out { @resting.push(other) }
    }
    :deal => {
      dealt = shown.rounds.last() else panic("a round was dealt")
      trio = [copy dealt.giver_id, copy dealt.head.guesser_id, copy dealt.belly.guesser_id].map(
        id => person(id)
      )
      expect trio.all(member => @ready().has(member))
      @played.push(ModelRound { giver: trio[0], guessers: copy trio[1..] })
    }
    :give_clue => @played[last].has_clue = true
    :lock => @played[last].locked.push(who)
    :call_off => @played[last].is_called_off = true
    :finish => @is_finished = true
  }
}

fn Model.unseat(edit self, who: Person) {
  if @in_play()?.has(who) == true { @played[@played.size - 1].is_called_off = true }
  @seated.retain(other => other != who)
  @resting.retain(other => other != who)
}

fn Model.next_move(self) -> (Person, Act) {
  round = @in_play() else return (:ann, :deal)
  if not round.has_clue { return (round.giver, :give_clue) }
  (round.guessers.first_where(who => not round.locked.has(who)) else never, :lock)
}

fn person(id: Str) -> Person { Person.from_name(id) else panic("{id} isn't a person") }

// ## The real thing

type RealGame { db: State, id: Text, now: Moment = Moment.epoch() }

fn RealGame.new(names: Names = [Name.bo; 5]) -> RealGame {
  var db = State {}, tx = saved_state.fake_tx("ann", Moment.epoch())
  for who in Person.all {
    db.names.put(who.name, state.UserName(names[Int(who)].typed))
  }

  id = games.create(edit db, edit tx, "Friday", "CODE")
  _ = pool.add_pack(edit db, edit tx, id, :kitchen)
  var real = RealGame { db, id }
  for guest in [Person.bo, :cy, :di] { expect real.accepts(guest, :join) }
  real
}

fn RealGame.seen_by(self, who: Person) -> GameView {
  game_view.show(backend.fake_user(who.name), @db, @id)
}

// As on the server, a refused call changes nothing, and any other has to pass the rules.
fn RealGame.accepts(edit self, who: Person, act: Act) -> Bool {
  @now += 1s
  var after = copy @db, tx = saved_state.fake_tx(who.name, @now)
  @send(edit after, edit tx, act) catch _ { return false }
  saved_state.run_rules(@db, after, edit tx)
  expect tx.broken_rule is none
  @db = after
  true
}

fn RealGame.send(self, edit db: State, edit tx: Tx, act: Act) {
  (user, game) = (backend.fake_user(tx.user_id), @seen_by(:ann))
  number = game.rounds.size
  match act {
    :join => _ = players.join(edit db, edit tx, game.code)
    :leave => players.leave(edit db, edit tx, @id)
    :remove(other) => players.remove(user, @id, other.name).value.save(user, edit db, edit tx)
    :set_sitting_out(other, is_out) => {
      players.set_sitting_out(edit db, edit tx, @id, other.name, is_out)
    }
    :deal => rounds.deal(user, @id, number + 1).value.save(user, edit db, edit tx)
    :give_clue => rounds.give_clue(edit db, edit tx, @id, number, "hint")
    :lock => rounds.lock(edit db, edit tx, @id, number, @own_list(person(user.id)))
    :call_off => rounds.call_off(edit db, edit tx, @id, number)
    :finish => endings.finish(edit db, edit tx, @id)
  }
}

fn RealGame.own_list(self, who: Person) -> List<Text> {
  seen = @seen_by(who).rounds.last() else return []
  (if seen.role is :belly { seen.belly.words } else { seen.head.words }) else []
}

// ## The comparison

fn compare(real: RealGame, model: Model, who: Person) {
  if not model.seated.has(who) {
    expect real.seen_by(who) fails _
    return
  }

  game = real.seen_by(who)
  compare_labels(real, model, who)
  expect game.is_finished == model.is_finished and game.rounds.size == model.played.size
  expect game.seats.size == model.seated.size
  for other in Person.all {
    (has_left, scored) = (not model.seated.has(other), model.scored_rounds(other))
    rows = game.standings.filter(row => row.id == other.name)
    expect rows.size == (if has_left and scored == 0 { 0 } else { 1 })
    expect rows.all(row => row.has_left == has_left and row.tally.rounds == scored)
  }

  expect (game.deal_refusal is none) == model.allows(who, :deal)
  expect game.is_your_turn == (model.allows(who, :give_clue) or model.allows(who, :lock))
  for index, seen in game.rounds {
    round = model.played[index]
    sees_all = round.is_revealed() or who == round.giver
    expect (seen.stage is :called_off) == round.is_called_off
    for hand in [copy seen.head, copy seen.belly] {
      expect (hand.words is not none) == (sees_all or hand.guesser_id == who.name)
      expect (hand.target is not none) == sees_all
    }

    // The rules only look at a game's latest round, and count on the earlier ones being over.
    if seen.is_in_play() {
      expect index == game.rounds.size - 1 and not game.is_finished
      expect game.seats.count(seat => seen.has_player(seat.id)) == 3
    }
  }
}

fn compare_labels(real: RealGame, model: Model, who: Person) {
  (user, game) = (backend.fake_user(who.name), real.seen_by(who))
  for seat in game.seats { expect seat.name == model.label(person(seat.id)) }
  for row in game.standings { expect row.name == model.label(person(row.id)) }
  for id, name in game.names { expect name == model.label(person(id)) }
  expect games.mine(user, real.db)[0].player_names == model.seated.map(other => model.label(other))
  expect game.host_name == model.label(:ann)
  expect players.invitation(user, real.db, game.code).host_name == model.label(:ann)

  // Whatever the numbers are, no two people look the same.
  expect Set.of(game.standings.map(row => unicode.lower(row.name))).size == game.standings.size
}

// All that the points and the awards are worked out from.
fn results(real: RealGame) -> Map<Text, Tally> {
  rows = real.seen_by(:ann).standings.filter(row => row.tally.rounds > 0)
  Map.of(rows, row => (row.id, row.tally))
}

fn take_act(edit real: RealGame, edit model: Model, who: Person, act: Act) {
  (is_allowed, before) = (model.allows(who, act), results(real))
  expect real.accepts(who, act) == is_allowed
  if act is not :lock { expect results(real) == before }
  if is_allowed { model.apply(who, act, real.seen_by(:ann)) }
  for viewer in Person.all { compare(real, model, viewer) }
}

test "a game allows and shows what a plain model of its rules does" (names: Names, steps: Steps) {
  set_time_limit(2m)
  var real = RealGame(names), model = Model { names }
  for step in steps {
    match step {
      :act(who, act) => take_act(edit real, edit model, who, act)
      :play_on(count) => for _ in 0..count {
        (who, act) = model.next_move()
        take_act(edit real, edit model, who, act)
      }
    }
  }
}

// ## Rematches

type RematchStep = play_again | follow(Person) | leave(Person) | remove(Person) | delete
type RematchSteps = List<RematchStep> where it.size <= 20

// `is_invited` is whether the old game's players may still let themselves in.
data ModelRematch { id: Text, seated: List<Person> = [:ann], is_invited: Bool = true }

fn take_step(edit real: RealGame, edit rematch: ModelRematch?, step: RematchStep) {
  who = if step is :follow(guest) | :leave(guest) { guest } else { Person.ann }
  (user, now) = (backend.fake_user(who.name), Moment.epoch() + real.db.games.size() * 1s)
  var tx = saved_state.fake_tx(who.name, now)
  if step is :play_again {
    id = endings.rematch(user, real.id).value.save(user, edit real.db, edit tx)
    if rematch is none { rematch = ModelRematch { id } }
    expect rematch?.id == id
    return
  }

  var next = copy rematch else return
  match step {
    :follow(_) if who is not :ed and real.seen_by(who).rematch_code is some(code) => {
      expect players.join(edit real.db, edit tx, code) == next.id
      if not next.seated.has(who) { next.seated.push(who) }
    }
    :leave(_) if who is not :ann and next.seated.has(who) => {
      players.leave(edit real.db, edit tx, next.id)
      next.seated.retain(other => other != who)
    }
    :remove(guest) if guest is not :ann => {
      players.remove(user, next.id, guest.name).value.save(user, edit real.db, edit tx)
      next.seated.retain(other => other != guest)
      next.is_invited = false
    }
    :delete => endings.delete(edit real.db, edit tx, next.id)
    else => {}
  }

  rematch = if step is :delete { none } else { next }
}

// Generated random numbers are mostly 0, and would make the same code twice.
test "a game has one rematch, and leads to it just those who may be there" (steps: RematchSteps)
    with Random = FakeRandom() {
  var real = RealGame(), rematch: ModelRematch? = none
  expect real.accepts(:ann, :finish)
  for step in steps {
    take_step(edit real, edit rematch, step)
    expect real.db.games.size() == (if rematch is none { 1 } else { 2 })
    for who in [Person.ann, :bo, :cy, :di] {
      may_follow = rematch is some(next) and (next.is_invited or next.seated.has(who))
      expect (real.seen_by(who).rematch_code is not none) == may_follow
    }
  }
}

test "a rematch that the first release saved is still found, by its code" {
  var real = RealGame(), rematch: ModelRematch? = none
  expect real.accepts(:ann, :finish)
  take_step(edit real, edit rematch, :play_again)
  _ = real.db.games.update(real.id, game => game.rematch_id = none)
  take_step(edit real, edit rematch, :play_again)
  take_step(edit real, edit rematch, :follow(:bo))
  expect rematch?.seated == [Person.ann, :bo]
}
