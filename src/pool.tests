// The pool, through the server's exports. words_screen.tests has its screen.
import tasks
import server/scenarios
import ./account { joined }
import ./helpers { after_a_lap, gather, stocked }
import ./main { play }
import ./rounds

test "each pack has forty words, and no two packs share one" {
  expect Pack.all.all(pack => read_words(pack.words()).size == 40)
  expect with_words(Pool {}, Pack.all.flat_map(pack => read_words(pack.words()))).words.size == 160
}

test "a pool can hold a word and a longer one that begins with it" {
  expect with_words(Pool {}, read_words("cat cats")).words == ["cat", "cats"]
}

test "a pool holds 500 words and no more" with scenarios {
  play(() => {
    party = gather(["Ann"])
    _ = party.host().send(Server.pool.add(party.id, List.filled_by(500, i => "w{i}").join(" ")))
    expect party.host().send(Server.pool.add(party.id, "w1 owl")) fails e
      and e.message == "That would make 501 words, and a pool holds 500."
  })
}

test "a guest is told how many words there are, but can't see or change them" with scenarios {
  play(() => {
    party = gather(["Ann", "Bo"])
    _ = party.host().send(Server.pool.add(party.id, "owl kite"))
    bo = party.client("Bo")
    expect party.seen_by(bo).pool_size == 2
    expect bo.send(Server.pool.list(party.id)) fails e and e.kind is :forbidden
    expect bo.send(Server.pool.add(party.id, "owl")) fails e and e.kind is :forbidden
    expect bo.send(Server.pool.add_pack(party.id, :kitchen)) fails e and e.kind is :forbidden
    expect bo.send(Server.pool.remove(party.id, "owl")) fails e and e.kind is :forbidden
  })
}

test "a guest and a stranger can neither see the counts nor remove the used words" with scenarios {
  play(() => {
    party = after_a_lap()
    (bo, mal) = (party.client("Bo"), joined("Mal"))
    (asking, removing) =
      (Server.pool.list(party.id), Server.pool.remove_used(party.id, party.used_words()))
    expect bo.send(asking) fails e and e.kind is :forbidden
    expect bo.send(removing) fails e and e.kind is :forbidden
    expect mal.send(asking) fails e and e.kind is :not_found
    expect mal.send(removing) fails e and e.kind is :not_found
    expect party.seen_by(bo).pool_size == 60
  })
}

test "used words that are added again in capitals still rest, in a round or a lap" with scenarios {
  kind = each(rounds.Kind.all)
  play(() => {
    party = gather(["Ann", "Bo", "Cy"])
    host = party.host()
    _ = host.send(Server.pool.add(party.id, List.filled_by(50, i => "{i}café").join(" ")))
    party.deal()
    party.play_out(1, 1)
    capitals = party.revealed_words(round: 1).map(word => word.replace("café", "CAFE"))
    host.send(Server.pool.remove_used(party.id, party.used_words()))
    _ = host.send(Server.pool.add(party.id, capitals.join(" ")))

    host.send(Server.rounds.deal(party.id, 2, kind))
    for number in 2..=party.number() {
      party.play_out(1, 1, round: number)
      expect party.revealed_words(round: number).filter(word => capitals.has(word)) == []
    }
  })
}

test "if a round is scored as the used words are removed, just those that were shown go, or none"
    with scenarios {
  play(() => {
    party = stocked(["Ann", "Bo", "Cy"], 40)
    party.deal()
    party.play_out(1, 1)
    party.deal()
    party.give_clue()
    party.lock(:head, 1)
    (shown, guesser) = (party.used_words(), party.who_is(:belly))
    locking = Server.rounds.lock(party.id, 2, party.answer(:belly).words)
    removing = Server.pool.remove_used(party.id, shown)
    statuses = simulate(only: [], () => tasks.map_index(2, i => {
      if i == 0 {
        party.host().post_call(removing).status()
      } else {
        guesser.post_call(locking).status()
      }
    }))

    listed = party.host().send(Server.pool.list(party.id))
    expect (statuses[0], listed.size, listed.count(entry => entry.count > 0)) is (200, 30, 10)
      | (400, 40, 20)
  })
}
