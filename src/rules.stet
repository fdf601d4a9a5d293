// The rules that every change to the saved data has to follow. state.tests breaks each of them on
// purpose. Each `proved require` has `stet prove` show that no mutation can break its rule, and a
// `guard_rule` is only checked.
part of state

pub State is saved_state.Stored {
  keeps_members = true
  keeps_jobs = true

  // This runs after every change, and nothing is saved if a rule is broken.
  fn rules(before: State, after: State, edit tx: Tx) {
    // A new table won't compile until it's listed here, as a reminder to give it rules.
    State { names: _, games: _, seats: _, leavers: _, pools, rounds: _ } = after

    name_rules(before, after, edit tx)
    game_rules(before, after, edit tx)
    seat_rules(before, after, edit tx)
    leaving_rules(before, after, edit tx)
    deal_rules(before, after, edit tx)
    lap_rules(before, after, edit tx)
    move_rules(before, after, edit tx)

    // The pool's rule stays here, since this function needs a `proved require` of its own. Without
    // one, the prover tries those above on any two states, and not on what the mutations save.
    only_own_pool = pools.all_changes(before.pools, (game_id, _, _) => {
      before.is_host(game_id, tx.user_id) or after.is_host(game_id, tx.user_id)
    })

    kept_pools = tx.keeps_rule("only the host changes the pool", only_own_pool)
    proved require kept_pools
  }

  // This runs after every change too, and at a start on the rows that another release has saved.
  fn invariants(before: State, after: State, edit checks: saved_state.Checks) {
    no_repeats = after.pools.all_new_values(
      before.pools,
      pool => pool.words,
      listed => words.are_all_different(listed),
    )
    checks.guard_rule("no two words of a pool match", no_repeats)

    fits =
      after.pools.all_new_values(before.pools, pool => pool.words.size, size => size <= max_pool)
    checks.guard_rule("a pool isn't too large", fits)
  }
}

// ## Names

fn name_rules(before: State, after: State, edit tx: Tx) {
  State { names, .. } = after

  only_own_name = names.all_changes(before.names, (id, _, _) => id == tx.user_id)
  kept_names = tx.keeps_rule("only you can change your name", only_own_name)
  proved require kept_names

  // This only looks at a name as it's chosen, so an account keeps one that it already has.
  readable = names.all_new_values(before.names, name => name, name => visible.is_readable(name))
  kept_readable = tx.keeps_rule("a new name can be seen", readable)
  proved require kept_readable
}

// ## Games

fn game_rules(before: State, after: State, edit tx: Tx) {
  State { games, seats, leavers, pools, rounds, .. } = after

  only_own_games = games.all_old_rows(before.games, game => game.host_id == tx.user_id)
    and games.all_new_values(before.games, game => game.host_id, id => id == tx.user_id)
  kept_games = tx.keeps_rule("only its host can change a game", only_own_games)
  proved require kept_games

  // This only looks at new games, so a host who already has more keeps them.
  hosts_few = games.all_new_values(
    before.games,
    game => game.host_id,
    host_id => { games.count_by(it => it.host, host_id) <= max_hosted_games },
  )

  kept_few = tx.keeps_rule("nobody starts more games than they may host", hosts_few)
  proved require kept_few

  stays_finished = games.all_changes(before.games, (_, old_game, game) => {
    old_game?.is_finished != true or game?.is_finished != false
  })

  kept_finished = tx.keeps_rule("a finished game is never reopened", stays_finished)
  proved require kept_finished

  ends_quietly = games.all_changes(before.games, (game_id, old_game, game) => {
    game?.is_finished != true or old_game?.is_finished == true or after.is_quiet(game_id)
  }) and all_deals(before, after, (game_id, _, _) => games.get(game_id)?.is_finished == false)

  kept_endings = tx.keeps_rule("a finished game has no round in play", ends_quietly)
  proved require kept_endings

  rounds_stay = rounds.all_changes(before.rounds, (key, _, stored) => {
    stored is not none or not games.has(key.0)
  })

  kept_rounds = tx.keeps_rule("a round is only removed with its game", rounds_stay)
  proved require kept_rounds

  nothing_left = games.all_changes(before.games, (id, _, game) => {
    game is not none
      or (not pools.has(id)
        and seats.count_under(id) + leavers.count_under(id) + rounds.count_under(id) == 0)
  })

  kept_clean = tx.keeps_rule("a deleted game leaves nothing behind", nothing_left)
  proved require kept_clean
}

// ## Seats

fn seat_rules(before: State, after: State, edit tx: Tx) {
  State { games, seats, .. } = after

  joins_open_game = seats.all_changes(before.seats, (key, old_seat, _) => {
    old_seat is not none or games.get(key.0)?.is_finished == false
  })

  kept_open = tx.keeps_rule("nobody joins a game that's finished or gone", joins_open_game)
  proved require kept_open

  joins_alone = seats.all_changes(before.seats, (key, old_seat, _) => {
    old_seat is not none or key.1 == tx.user_id
  })

  kept_joining = tx.keeps_rule("nobody is put in a game by someone else", joins_alone)
  proved require kept_joining

  has_room = seats.all_changes(before.seats, (key, old_seat, _) => {
    old_seat is not none or not before.games.has(key.0) or seats.count_under(key.0) <= max_players
  })

  kept_room = tx.keeps_rule("a game doesn't have too many players", has_room)
  proved require kept_room

  only_own_seat = seats.all_changes(before.seats, (key, _, _) => {
    key.1 == tx.user_id or before.is_host(key.0, tx.user_id)
  })

  kept_seats = tx.keeps_rule("only its player or the host changes a seat", only_own_seat)
  proved require kept_seats
}

// ## Leaving

fn leaving_rules(before: State, after: State, edit tx: Tx) {
  State { games, seats, leavers, .. } = after

  host_stays = seats.all_changes(before.seats, (key, _, seat) => {
    seat is not none or not after.is_host(key.0, key.1)
  })

  kept_host = tx.keeps_rule("a host can't leave their own game", host_stays)
  proved require kept_host

  frees_trio = seats.all_changes(before.seats, (key, _, seat) => {
    seat is not none or not games.has(key.0) or not after.is_playing(key.0, key.1)
  })

  kept_trio =
    tx.keeps_rule("a round doesn't stay in play once one of its trio has left", frees_trio)
  proved require kept_trio

  shuts_out = seats.all_changes(before.seats, (key, _, seat) => {
    seat is not none
      or key.1 == tx.user_id
      or games.get(key.0)?.code != before.games.get(key.0)?.code
  })

  // This one is only checked, since a random code could be the same as the old one.
  tx.guard_rule("removing a player changes the game's code", shuts_out)

  // Labels go by these times, so a slip here could swap two namesakes.
  keeps_place = seats.all_changes(before.seats, (key, old_seat, seat) => {
    seat is not none or old_seat is none or not games.has(key.0) or leavers.has(key)
  })
    and leavers.all_changes(before.leavers, (key, old_leaver, leaver) => {
      not games.has(key.0)
        or (old_leaver is none and leaver?.first_joined == before.seats.get(key)?.joined)
    })

  kept_place = tx.keeps_rule("someone who leaves keeps the time they first joined", keeps_place)
  proved require kept_place
}

// Whether any of the game's rounds is still in play, with this player in its trio.
pub fn State.is_playing(self, game_id: Str, user_id: Str) -> Bool {
  any index in 0..@rounds.count_under(game_id) {
    opened(@rounds.get((game_id, index + 1))) is some(dealt)
      and not dealt.is_over()
      and dealt.has_player(user_id)
  }
}

// ## Deals

fn deal_rules(before: State, after: State, edit tx: Tx) {
  State { rounds, .. } = after

  // `invariants` checks the pool, which a proof can't assume.
  different_words = all_deals(before, after, (game_id, _, dealt) => {
    words.are_all_different(dealt.head.words + dealt.belly.words)
      or not words.are_all_different(before.pools.get(game_id)?.words else [])
  })

  kept_different = tx.keeps_rule("no two of a round's ten words match", different_words)
  proved require kept_different

  fair_deals = all_deals(before, after, (game_id, _, dealt) => before.could_deal(game_id, dealt))
  kept_deals = tx.keeps_rule("a round is dealt to the game's players, from its pool", fair_deals)
  proved require kept_deals

  own_deals = all_deals(before, after, (game_id, number, _) => {
    before.seats.has((game_id, tx.user_id)) and (number > 1 or before.is_host(game_id, tx.user_id))
  })

  kept_dealer = tx.keeps_rule("only a player deals, and the host deals first", own_deals)
  proved require kept_dealer

  waits = all_deals(before, after, (game_id, number, _) => {
    number != before.rounds.count_under(game_id) + 1 or before.is_quiet(game_id)
  })

  kept_waiting = tx.keeps_rule("nothing is dealt while a round is in play", waits)
  proved require kept_waiting

  in_turn = all_deals(before, after, (game_id, number, dealt) => {
    first = before.rounds.count_under(game_id) + 1
    (dealt.lap_start else number) == first
      and (number == first or opened(rounds.get((game_id, number - 1)))?.lap_start == first)
  })

  kept_turns = tx.keeps_rule("a deal is one round or one lap, with the next numbers", in_turn)
  proved require kept_turns

  within_limits = all_deals(before, after, (game_id, number, _) => {
    number <= max_rounds and (before.pools.get(game_id)?.words.size else 0) >= min_pool
  })

  kept_limits = tx.keeps_rule("a deal needs enough words, and a round to spare", within_limits)
  proved require kept_limits
}

// Tests each round that the change has added, with its game's id and its number.
fn all_deals(before: State, after: State, holds: fn(Str, Int, Round) -> Bool) -> Bool {
  after.rounds.all_changes(before.rounds, (key, old_row, new_row) => {
    if old_row is none and opened(new_row) is some(dealt) {
      holds(key.0, key.1, dealt)
    } else {
      true
    }
  })
}

fn State.could_deal(self, game_id: Str, dealt: Round) -> Bool {
  pool = @pools.get(game_id) else return false
  dealt.clue is none
    and not dealt.is_called_off
    and @can_play(game_id, dealt.giver_id)
    and @can_play(game_id, dealt.head.guesser_id)
    and @can_play(game_id, dealt.belly.guesser_id)
    and dealt.head.words.all(word => pool.words.has(word))
    and dealt.belly.words.all(word => pool.words.has(word))
}

fn State.can_play(self, game_id: Str, user_id: Str) -> Bool {
  @seats.get((game_id, user_id))?.is_sitting_out == false
}

// ## Laps

// These three are only checked. The proved rules look at one round at a time, but these read a
// whole lap back from the table, and no claim on `Deal.save` says enough about that. Each also
// lacks the fact that's noted above it.
fn lap_rules(before: State, after: State, edit tx: Tx) {
  // `deal_lap` is proved fair to the players that it's given, but nothing claims that `ready_ids`
  // gives it all of them.
  fair_laps = all_laps(before, after, (game_id, lap) => before.is_fair_lap(game_id, lap))
  tx.guard_rule("a lap gives each ready player each role once", fair_laps)

  // This follows from the dealer's circle, and `deal_lap` has no claim about that.
  new_trios = all_laps(before, after, (_, lap) => {
    lap.size < 4 or Set.of(lap.map(dealt => trio_of(dealt).sorted())).size == lap.size
  })

  tx.guard_rule("a lap of four or more repeats no trio", new_trios)

  // `deal_lap` is proved to repeat no word if the pool has no repeats, which a proof can't assume.
  new_words = all_laps(before, after, (game_id, lap) => {
    words.are_all_different(lap.flat_map(dealt => dealt.head.words + dealt.belly.words))
      and (before.pools.get(game_id)?.words.size else 0) >= min_lap_pool(lap.size)
  })

  tx.guard_rule("a lap lists no word twice, and has ten to spare", new_words)
}

// Tests the rounds of each lap that the change has added, with its game's id.
fn all_laps(before: State, after: State, holds: fn(Str, [Round]) -> Bool) -> Bool {
  all_deals(before, after, (game_id, number, dealt) => {
    dealt.lap_start != number or holds(game_id, after.rounds_from(game_id, number))
  })
}

fn State.rounds_from(self, game_id: Str, first: Int) -> List<Round> {
  @rounds.all().under(game_id).from((game_id, first)).values().filter_map(row => opened(row))
}

fn State.is_fair_lap(self, game_id: Str, lap: [Round]) -> Bool {
  seated = @seats.all().under(game_id).keys().map(((_, id)) => id)
  ready = seated.filter(id => @can_play(game_id, id)).sorted()
  every role in 0..3 { lap.map(dealt => trio_of(dealt)[role]).sorted() == ready }
}

fn trio_of(dealt: Round) -> List<Text> {
  [dealt.giver_id, dealt.head.guesser_id, dealt.belly.guesser_id]
}

// ## Moves

fn move_rules(before: State, after: State, edit tx: Tx) {
  fixed_deals = all_moves(before, after, (_, was, now) => {
    was.giver_id == now.giver_id
      and was.lap_start == now.lap_start
      and same_deal(was.head, now.head)
      and same_deal(was.belly, now.belly)
  })

  kept_fixed = tx.keeps_rule("a round's lap, trio, lists and targets never change", fixed_deals)
  proved require kept_fixed

  one_clue = all_moves(before, after, (_, was, now) => {
    now.clue == was.clue or (was.clue is none and tx.user_id == was.giver_id)
  })

  kept_giver = tx.keeps_rule("only the giver gives the clue, and only once", one_clue)
  proved require kept_giver

  fair_clues = all_moves(before, after, (_, was, now) => now.clue == was.clue or has_fair_clue(now))
  kept_clues = tx.keeps_rule("a new clue isn't too close to a listed word", fair_clues)
  proved require kept_clues

  own_locks = all_moves(before, after, (_, was, now) => {
    may_rank(tx.user_id, was.head, now.head) and may_rank(tx.user_id, was.belly, now.belly)
  })

  kept_locks = tx.keeps_rule("only its guesser locks a ranking, and only once", own_locks)
  proved require kept_locks

  fair_stops = all_moves(before, after, (game_id, was, now) => {
    now.is_called_off == was.is_called_off
      or was.has_player(tx.user_id)
      or before.is_host(game_id, tx.user_id)
  })

  kept_stops = tx.keeps_rule("only the host or its trio calls a round off", fair_stops)
  proved require kept_stops

  stays_over = all_moves(before, after, (_, was, now) => not was.is_over() or now == was)
  kept_over = tx.keeps_rule("a round that's over never changes", stays_over)
  proved require kept_over
}

// Tests each round that the change has edited, with its game's id, as it was and as it is now.
fn all_moves(before: State, after: State, holds: fn(Str, Round, Round) -> Bool) -> Bool {
  after.rounds.all_changes(before.rounds, (key, old_row, new_row) => {
    if opened(old_row) is some(was) and opened(new_row) is some(now) {
      holds(key.0, was, now)
    } else {
      true
    }
  })
}

fn same_deal(was: Hand, now: Hand) -> Bool {
  was.guesser_id == now.guesser_id and was.words == now.words and was.target == now.target
}

fn has_fair_clue(now: Round) -> Bool {
  clue = now.clue else return true
  not now.head.words.any(word => words.are_too_close(word, clue.word))
    and not now.belly.words.any(word => words.are_too_close(word, clue.word))
}

fn may_rank(user_id: Str, was: Hand, now: Hand) -> Bool {
  now.ranking == was.ranking or (was.ranking is none and user_id == was.guesser_id)
}

// ## What the rules share

fn opened(row: Private<Round>?) -> Round? {
  stored = try row
  stored.read(private_rows.read_as(stored.owner))
}

fn State.is_host(self, game_id: Str, user_id: Str) -> Bool {
  @games.get(game_id)?.host_id == user_id
}

// Whether all of the game's rounds are over.
pub fn State.is_quiet(self, game_id: Str) -> Bool {
  every index in 0..@rounds.count_under(game_id) {
    opened(@rounds.get((game_id, index + 1)))?.is_over() == true
  }
}
