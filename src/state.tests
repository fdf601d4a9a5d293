// These tests break each rule in `State.rules` on purpose. The mutations never do, so nothing else
// would notice if a rule were weakened or removed.

// Ann hosts the game "g", and Bo, Cy and Di have joined it.
fn sample_state() -> State {
  var sample = State {}
  sample.games.insert("g", game_of("ann"))
  for id in ["ann", "bo", "cy", "di"] { sample.seats.insert(("g", id), seat) }
  sample
}

const seat = Seat { joined: Moment.epoch() }

fn game_of(host_id: Str) -> Game { Game { name: "Friday", host_id, code: host_id } }

// Returns whether the rules let `user_id` make this edit.
fn is_allowed(user_id: Str, before: State = sample_state(), make_edit: fn(edit State)) -> Bool {
  var after = copy before, tx = saved_state.fake_tx(user_id, Moment.epoch())
  make_edit(edit after)
  saved_state.run_rules(before, after, edit tx)
  tx.broken_rule is none
}

test "only you can change your name" {
  expect is_allowed("ann", db => db.names.put("ann", "Ann"))
  expect not is_allowed("bo", db => db.names.put("ann", "Ann"))
}

test "only its host can change a game" {
  expect is_allowed("bo", db => db.games.put("new", game_of("bo")))
  expect not is_allowed("bo", db => db.games.put("new", game_of("cy")))
  expect not is_allowed("bo", db => db.games.put("g", game_of("bo")))
  expect not is_allowed("bo", db => db.games.remove("g"))
}

test "nobody is put in a game by someone else" {
  expect is_allowed("ed", db => db.seats.put(("g", "ed"), seat))
  expect not is_allowed(each("ann", "bo"), db => db.seats.put(("g", "ed"), seat))
}

test "only the host changes the pool" {
  expect is_allowed("ann", db => db.pools.put("g", Pool { words: ["owl"] }))
  expect not is_allowed(each("bo", "ed"), db => db.pools.put("g", Pool { words: ["owl"] }))
}
