// Laps, through the server's exports.
import tasks
import server/scenarios { kill, start }
import ../share/round_state { Role }
import ./account
import ./endings
import ./helpers { lapping, Party, stocked, words_in }
import ./main { play }
import ./players
import ./pool
import ./rounds { Kind }

with scenarios

// Five are ready, and Flo sits out.
fn five_and_a_watcher(word_count: Int) -> Party {
  party = stocked(["Ann", "Bo", "Cy", "Di", "Ed", "Flo"], word_count)
  party.host().send(Server.players.set_sitting_out(party.id, party.id_of("Flo"), true))
  party
}

test "a lap of five waits for sixty words and the host, and gives each of them each role" {
  play(() => {
    party = five_and_a_watcher(59)
    (ann, dealing) = (party.host(), Server.rounds.deal(party.id, 1, :lap))
    expect ann.send(dealing) fails e
      and e.message == "A lap of 5 rounds needs 60 words in the pool."
    expect party.number() == 0 and party.seen_by(ann).deal_refusal is none

    _ = ann.send(Server.pool.add(party.id, "owl"))
    expect party.client("Bo").send(dealing) fails e
      and e.message == "The host deals the first round."
    ann.send(dealing)
    seen = party.names.map(name => party.rounds_of(name))
    listed = seen.flat_map(own => own.flat_map(words_in))
    expect party.number() == 5 and Set.of(listed).size == 50
    for role in [Role.giver, :head, :belly] {
      expect seen.map(own => own.count(it => it.role == role)) == [1, 1, 1, 1, 1, 0]
    }
  })
}

// How many listed words they're shown, and how many targets.
fn shown_to(party: Party, name: Str) -> (Int, Int) {
  hands = party.rounds_of(name).flat_map(seen => [copy seen.head, copy seen.belly])
  (hands.sum(hand => hand.words?.size else 0), hands.count(hand => hand.target is not none))
}

test "each round of a lap has its own secrets, its own clue rule and its own reveal" {
  play(() => {
    party = five_and_a_watcher(60)
    party.deal_lap()
    expect party.names[..5].all(name => shown_to(party, name) == (20, 2))
    expect shown_to(party, "Flo") == (0, 0)

    own_list = party.rounds_of("Ann")[party.number_for("Ann", :head) - 1].head.words else []
    party.give_clue(own_list[0], round: party.number_for("Ann", :giver))
    party.play_out(1, 1, round: party.number_for("Ann", :audience))
    expect shown_to(party, "Ann") == (30, 4) and shown_to(party, "Flo") == (10, 2)
  })
}

test "a lap adds up in whatever order its rounds end, and its first giver gives next" {
  play(() => {
    party = lapping()
    for (number, head, belly) in [(3, 5, 1), (1, 1, 1), (4, 2, 2), (2, 2, 3)] {
      party.play_out(head, belly, round: number)
    }

    party.deal()
    party.play_out(1, 1)
    game = party.seen_by(party.host())
    expect game.rounds.filter_map(seen => seen.points) == [4, 2, 0, 3, 4]
    expect game.rounds[4].giver_id == game.rounds[0].giver_id

    [lap] = game.laps else panic("there's one lap")
    expect (lap.first, lap.last, lap.score.points, lap.score.possible) == (1, 4, 9, 16)
    left_out =
      game.rounds[..4].flat_map(seen => lap.shares.filter(it => not seen.has_player(it.id)))
    expect left_out.map(share => share.points) == [5, 7, 9, 6]
  })
}

test "leaving or being removed calls off just that person's rounds in play" {
  is_removed = each(false, true)
  play(() => {
    party = lapping(["Ann", "Bo", "Cy", "Di", "Ed"])
    (cy, cy_id) = (party.client("Cy"), party.id_of("Cy"))
    party.play_out(1, 2, round: party.number_for("Cy", each(Role.giver, Role.head, Role.belly)))
    before = party.names.map(name => shown_to(party, name))
    if is_removed {
      party.host().send(Server.players.remove(party.id, cy_id))
    } else {
      cy.send(Server.players.leave(party.id))
    }

    game = party.seen_by(party.host())
    expect game.rounds.count(seen => seen.stage is :called_off and seen.has_player(cy_id)) == 2
    expect game.rounds.count(seen => seen.is_in_play()) == 2
    expect game.standings.any(row => row.name == "Cy" and row.has_left and row.tally.points == 3)

    _ = cy.send(Server.players.join(game.code))
    expect party.rounds_of("Ann") == game.rounds
    expect party.names.map(name => shown_to(party, name)) == before
    party.play_out(1, 1, round: party.number_for("Cy", :audience))
    expect party.seen_by(cy).score.points == 7
  })
}

test "nothing is dealt or finished until the host calls off the rest of a lap" {
  play(() => {
    party = lapping()
    party.play_out(3, 1, round: 4)
    (ann, stopping) = (party.host(), Server.rounds.call_off_lap(party.id, 1))
    expect party.deal() fails e and e.message == "Round 1 is still being played."
    expect party.deal_lap() fails e and e.message == "Round 1 is still being played."
    expect ann.send(Server.endings.finish(party.id)) fails e and e.message.contains("being played")
    expect party.client("Bo").send(stopping) fails e and e.kind is :forbidden

    ann.send(stopping)
    game = party.seen_by(ann)
    expect game.rounds.map(seen => seen.stage) == [:called_off, :called_off, :called_off, :scored]
    expect (game.score.points, game.score.possible) == (2, 4)
    ann.send(Server.endings.finish(party.id))
  })
}

test "a late call to stop a lap doesn't touch the next deal" {
  play(() => {
    party = lapping()
    party.host().send(Server.rounds.call_off_lap(party.id, 1))
    party.host().send(Server.rounds.deal(party.id, 5, each(Kind.all)))
    party.host().send(Server.rounds.call_off_lap(party.id, 1))
    expect party.rounds_of("Ann")[4..].all(seen => seen.is_in_play())
  })
}

test "sitting out, a change to the pool and a latecomer don't touch a lap" {
  play(() => {
    party = lapping()
    before = party.names.map(name => party.rounds_of(name))
    party.host().send(Server.players.set_sitting_out(party.id, party.id_of("Bo"), true))
    party.host().send(Server.pool.remove(party.id, party.answer(:head).target))
    ed = account.joined("Ed")
    _ = ed.send(Server.players.join(party.code))
    expect party.names.map(name => party.rounds_of(name)) == before
    expect party.seen_by(ed).rounds.all(seen => seen.role is :audience)
    for number in 1..=4 { party.play_out(1, 1, round: number) }
  })
}

// Twelve players, with this many rounds behind them.
fn long_game(round_count: Int) -> Party {
  party = stocked(List.filled_by(12, i => "Player{i}"), 130)
  for number in 1..=round_count {
    party.host().send(Server.rounds.deal(party.id, number))
    party.host().send(Server.rounds.call_off(party.id, number))
  }

  party
}

test "a lap can't pass round 100, though a single round can still be dealt" {
  set_time_limit(2m)
  play(() => {
    party = long_game(89)
    expect party.deal_lap() fails e
      and e.message == "A lap of 12 rounds would go past round 100, which is a game's last."
    party.deal()
    expect party.number() == 90
  })
}

test "if two deal at once after 88 rounds, the first deal stands and neither is refused" {
  set_time_limit(5m)
  kinds = each([Kind.lap, :lap], [Kind.lap, :single], [Kind.single, :lap])
  play(() => {
    party = long_game(88)
    simulate(only: [], () => {
      _ = tasks.map_index(2, i => party.clients[i].send(Server.rounds.deal(party.id, 89, kinds[i])))
    })

    starts = party.rounds_of("Player0")[88..].map(seen => seen.lap_start)
    expect starts == List.filled(12, some(89)) or (kinds.has(:single) and starts == [none])
  })
}

test "a lap is dealt whole or not at all, even if the server crashes or its disk fails" {
  set_time_limit(2m)
  play(() => {
    party = stocked(["Ann", "Bo", "Cy", "Di"], 50)
    dealing = Server.rounds.deal(party.id, 1, :lap)
    _ = simulate(() => party.host().post_call(dealing))
    expect party.number() is 0 | 4
    party.host().send(dealing)
    expect party.number() == 4
  })
}

test "everyone is shown the same after a restart in mid-lap" {
  play(() => {
    party = lapping()
    party.play_out(1, 2, round: 3)
    party.give_clue(round: 1)
    party.lock(:belly, 2, round: 1)
    before = party.clients.map(client => party.seen_by(client))
    kill()
    start([])
    expect party.clients.map(client => party.seen_by(client)) == before
  })
}
