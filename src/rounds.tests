import tasks
import test_tabs { css }
import server/scenarios { becomes_true, kill, start, wait }
import ./helpers { gather, started }
import ./main { play }
import ./account
import ./players
import ./pool

with scenarios

test "a round is dealt, clued, ranked and scored, and then any player deals the next" {
  play(() => {
    party = started()
    party.play_out(head_rank: 1, belly_rank: 3)
    expect party.clients.all(client => party.sight(client).points == 2)
    (watcher, giver) = (party.name_of(:audience), party.name_of(:giver))

    party.client("Di").send(Server.rounds.deal(party.id, 2))
    expect party.name_of(:giver) != giver and party.name_of(:audience) != watcher
  })
}

test "the first round waits for three players, twenty words and the host" {
  play(() => {
    party = gather(["Ann", "Bo"])
    (ann, dealing) = (party.host(), Server.rounds.deal(party.id, 1))
    expect ann.send(dealing) fails e and e.message == "A round needs 3 players who are ready."

    _ = account.joined("Cy").send(Server.players.join(party.code))
    _ = ann.send(Server.pool.add(party.id, List.filled_by(19, i => "w{i}").join(" ")))
    expect ann.send(dealing) fails e and e.message == "The pool needs at least 20 words."

    _ = ann.send(Server.pool.add(party.id, "owl"))
    expect party.client("Bo").send(dealing) fails e
      and e.message == "The host deals the first round."
    ann.send(dealing)
    expect party.deal() fails e and e.message == "Round 1 is still being played."
  })
}

test "the server refuses each move that the page doesn't offer" {
  play(() => {
    party = gather(["Ann", "Bo", "Cy", "Di"])
    (di, stranger) = (party.client("Di"), account.joined("Mal"))
    di.send(Server.players.set_sitting_out(party.id, party.id_of("Di"), true))
    _ = party.host().send(Server.pool.add_pack(party.id, :kitchen))
    party.deal()
    order = party.answer(:head).words
    expect party.lock(:head, 1) fails e and e.message.contains("Wait for the clue")

    move = each(
      Server.rounds.give_clue(party.id, 1, "hint"),
      Server.rounds.lock(party.id, 1, order),
      Server.rounds.call_off(party.id, 1),
    )
    expect di.send(move) fails e and e.kind is :forbidden
    expect stranger.send(move) fails e and e.kind is :not_found
  })
}

test "a round can't be dealt or played out of order" {
  play(() => {
    party = started()
    party.play_out(1, 1)
    number = each(Int.min_value(), 0, 3, Int.max_value())
    expect party.host().send(Server.rounds.deal(party.id, number)) fails e
      and e.message == "That isn't the next round."
    expect party.host().send(Server.rounds.call_off(party.id, number)) fails e
      and e.message == "That round hasn't been dealt."
  })
}

test "a word that has left the pool still can't be the clue for its round" {
  play(() => {
    party = started()
    answer = party.answer(:head)
    party.host().send(Server.pool.remove(party.id, answer.target))
    expect party.answer(:head) == answer
    expect party.give_clue(answer.target) fails e and e.message.contains("is on a list")
  })
}

test "a game stops at a hundred rounds" {
  play(() => {
    party = started(["Ann", "Bo", "Cy"])
    for number in 1..=100 {
      party.host().send(Server.rounds.deal(party.id, number))
      party.host().send(Server.rounds.call_off(party.id, number))
    }

    expect party.deal() fails e and e.message == "A game has at most 100 rounds."
  })
}

test "games that are set up alike are never dealt alike" {
  play(() => {
    party = gather(["Ann", "Bo", "Cy"])
    var lists = Set<List<Text>>()
    for _ in 0..30 {
      game = party.another_game(:outdoors)
      game.deal()
      lists.add(game.answer(:head).words)
    }

    expect lists.size == 30
  })
}

// ## People who act at once

test "two guessers who lock at the same moment are both counted" {
  play(() => {
    party = started()
    party.give_clue()
    guessers = [party.who_is(:head), party.who_is(:belly)]
    orders = [party.answer(:head).with_target_at(3), party.answer(:belly).with_target_at(1)]
    simulate(only: [], () => {
      _ = tasks.map_index(2, i => guessers[i].post_call(Server.rounds.lock(party.id, 1, orders[i])))
    })

    seen = party.sight(party.host())
    expect (seen.head.rank, seen.belly.rank, seen.points) == (some(3), some(1), some(2))
  })
}

test "everyone presses Deal at once, and gets the same single round" {
  play(() => {
    party = started()
    party.play_out(1, 1)
    simulate(only: [], () => {
      _ = tasks.map_index(4, i => party.clients[i].send(Server.rounds.deal(party.id, 2)))
    })

    expect party.number() == 2
  })
}

test "the last lock races a call to stop, and just one of them wins" {
  play(() => {
    party = started()
    party.give_clue()
    party.lock(:head, 1)
    clients = [party.who_is(:belly), party.host()]
    moves = [
      Server.rounds.lock(party.id, 1, party.answer(:belly).with_target_at(1)),
      Server.rounds.call_off(party.id, 1),
    ]
    simulate(only: [], () => {
      saved = tasks.map_index(2, i => clients[i].post_call(moves[i]).status() == 200)
      expect saved[0] != saved[1]
      expect party.sight(party.host()).stage == (if saved[0] { :scored } else { :called_off })
    })
  })
}

// ## Bad luck

test "a clue that's overtaken by the next round is refused, and doesn't land there" with test_tabs {
  play(() => {
    party = started()
    tab = party.tab_of(:giver)
    tab.type("Your clue", "late")
    tab.set_network(:late_request(5s), only: "/_calls/rounds/give_clue")
    tab.click("Give the clue")
    party.host().send(Server.rounds.call_off(party.id, 1))
    party.deal()
    expect becomes_true(20s, () => tab.screen().contains("That round has been called off."))
    wait(10s)  // That was the page's second try, and the first is still on its way.
    expect party.seen_by(party.host()).rounds.all(round => round.clue is none)
  })
}

test "a clue is saved once, whatever the network does" with test_tabs {
  play(() => {
    tab = started().tab_of(:giver)
    tab.type("Your clue", "hint")
    tab.set_network(each(:lost_request(1), :lost_reply(1), :repeat(5s)))
    tab.click("Give the clue")
    wait(45s)
    expect tab.texts(css(".clue strong")) == ["hint"] and not tab.screen().contains("already")
  })
}

test "a round is dealt once, whatever the network does" with test_tabs {
  play(() => {
    party = started()
    party.play_out(1, 1)
    tab = party.open("Bo")
    tab.set_network(each(:lost_request(1), :lost_reply(1), :repeat(5s)))
    tab.click("Deal round 2")
    wait(45s)
    expect party.number() == 2 and tab.is_visible("Round 2")
  })
}

test "a round carries on after a crash and a week's pause" {
  play(() => {
    party = started()
    party.give_clue()
    party.lock(:head, 2)
    before = party.clients.map(client => party.sight(client))
    kill()
    wait(168h)
    start([])
    expect party.clients.map(client => party.sight(client)) == before
    party.lock(:belly, 1)
    expect party.sight(party.host()).points == 3
  })
}

test "the last lock is scored once, even if the server crashes or its disk fails" {
  play(() => {
    party = started()
    party.give_clue()
    party.lock(:head, 2)
    same_call = party.who_is(:belly).with_header("idempotency-key", "last-lock")
    locking = Server.rounds.lock(party.id, 1, party.answer(:belly).with_target_at(1))
    _ = simulate(() => same_call.post_call(locking))
    same_call.send(locking)
    expect party.seen_by(party.host()).score.points == 3
  })
}
