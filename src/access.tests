import test_tabs
import server/access_test { Customer }
import server/request_search
import server/scenarios { TestClient, anonymous }
import server/two_worlds
import ../share/round_state { Role }
import ./account { joined }
import ./helpers { gather, Party, started }
import ./main { play }
import ./rounds
import ./players
import ./pool
import ./games
import ./game_view
import ./endings

with scenarios

// This fails if a user can see or change what's another's. It finds each export by itself.
test "each route keeps users apart" {
  set_time_limit(5m)
  access_test.run(play, set_up_users, [
    :shared("/_calls/account/join"),
    :shared("/_calls/account/is_door_locked"),
    :shared("/_calls/reset/*"),
    :shared_input("/_calls/players/invitation /_calls/players/join", "code"),
  ])
}

// This sends thousands of made-up requests, and fails on a panic, a 500 or a broken rule.
test "no request breaks a rule" (seed: request_search.Seed) {
  set_time_limit(10m)
  request_search.run(play, seed, set_up_users)
}

// This is called for each of two users, on one server.
fn set_up_users(name: Str) -> Customer {
  party = started([name, "second-{name}", "third-{name}"])
  party.host().send(Server.pool.remove_used(party.id, party.used_words()))
  party.play_out(1, 2, clue: name)
  party.deal()
  party.host().send(Server.rounds.call_off(party.id, 2))
  party.deal()
  play_a_short_game(party.host(), party.clients[1])
  start_a_lap(party)

  signed_out = joined("old-{name}")
  expect signed_out.post("/_calls/sign_out", "").status() == 204
  Customer { people: party.clients, refused: [(signed_out, "/_calls/account/my_name")] }
}

// This reaches the routes that the main game can't use while it has a round in play.
fn play_a_short_game(host: TestClient, guest: TestClient) {
  id = host.send(Server.games.host("Short"))
  game = host.send(Server.game_view.show(id))
  host.send(Server.players.set_sitting_out(id, game.seats[0].id, true))
  _ = guest.send(Server.players.join(game.code))
  guest.send(Server.players.leave(id))
  host.send(Server.endings.finish(id))
  _ = host.send(Server.endings.rematch(id))
}

// The call to stop comes before the deal, so that it has a lap to call off when it's replayed.
fn start_a_lap(party: Party) {
  other = party.another_game(:kitchen)
  other.host().send(Server.rounds.call_off_lap(other.id, 1))
  other.deal_lap()
}

// ## Secrets within a game
// `two_worlds` plays a scene twice, changing only a secret, and fails if any route then sends an
// outsider something different.

test "a watcher can't tell what's in the pool or on the lists" {
  set_time_limit(5m)
  kind = each(rounds.Kind.all)
  two_worlds.run(play, worlds => {
    party = gather(["Ann", "Bo", "Cy", "Di"])
    (ann, di) = (party.host(), party.client("Di"))
    di.send(Server.players.set_sitting_out(party.id, party.id_of("Di"), true))
    _ = worlds.secretly_either(
      owner: ann,
      outsiders: [di, joined("Mal"), anonymous()],
      () => ann.post_call(Server.pool.add_pack(party.id, :kitchen)),
      () => ann.post_call(Server.pool.add_pack(party.id, :outdoors)),
    )

    ann.send(Server.rounds.deal(party.id, 1, kind))
    party.give_clue()
    party.lock(:head, 1)
  })
}

test "nobody else can tell how the first guesser ranked their words" {
  set_time_limit(5m)
  two_worlds.run(play, worlds => {
    party = started()
    party.give_clue()
    (guesser, answer) = (party.who_is(:head), party.answer(:head))
    _ = worlds.secretly_either(
      owner: guesser,
      outsiders: [party.who_is(:giver), party.who_is(:belly), party.who_is(:audience)],
      () => guesser.post_call(Server.rounds.lock(party.id, 1, answer.with_target_at(1))),
      () => guesser.post_call(Server.rounds.lock(party.id, 1, answer.with_target_at(5))),
    )
  })
}

test "nobody else can tell what the giver's explanation is" {
  set_time_limit(5m)
  two_worlds.run(play, worlds => {
    party = started()
    giver = party.who_is(:giver)
    _ = worlds.secretly_either(
      owner: giver,
      outsiders: [party.who_is(:head), party.who_is(:belly), party.who_is(:audience)],
      () => giver.post_call(Server.rounds.give_clue(party.id, 1, "hint", "They're both round.")),
      () => giver.post_call(Server.rounds.give_clue(party.id, 1, "hint", "No idea.")),
    )
  })
}

test "a guesser's browser is never sent a word of the other list, or an address" with test_tabs {
  play(() => {
    party = gather(["Ann", "Bo", "Cy"])
    _ = party.host().send(Server.pool.add(party.id, List.filled_by(20, i => "zq{i}x").join(" ")))
    party.deal()
    (side, other) = each((Role.head, Role.belly), (Role.belly, Role.head))
    tab = party.tab_of(side)
    party.give_clue()
    party.lock(other, 1)
    for section in ["Rounds", "Scores", "Players", "Pat and Rub"] { tab.click(section) }

    received = tab.received_text()
    expect party.answer(side).words.all(word => received.contains(word))
    expect not party.answer(other).words.any(word => received.contains(word))
    expect not received.contains("{party.name_of(other)}@example.com")
  })
}

test "a guesser can't find the other list by trying its words in a call" {
  play(() => {
    party = started()
    (spy, hidden) = (party.who_is(:head), party.answer(:belly))
    clue_with = Server.rounds.give_clue(party.id, 1, each(hidden.target, "unlisted"))
    expect spy.send(clue_with) fails e and e.message == "Only this round's giver can give its clue."
    party.give_clue()
    lock_with = Server.rounds.lock(party.id, 1, each(hidden.words, ["a", "b", "c", "d", "e"]))
    expect spy.send(lock_with) fails e and e.message == "Rank each of your five words once."
  })
}
