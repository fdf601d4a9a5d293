import tasks
import test_tabs { css }
import server/scenarios
import ./helpers { gather, stocked }
import ./main { play }
import ./rounds

test "each pack has forty words, and no two packs share one" {
  expect Pack.all.all(pack => read_words(pack.words()).size == 40)
  expect with_words(Pool {}, Pack.all.flat_map(pack => read_words(pack.words()))).words.size == 160
}

test "a pool can hold a word and a longer one that begins with it" {
  expect with_words(Pool {}, read_words("cat cats")).words == ["cat", "cats"]
}

test "the host adds words, repeats are left out, and one can be removed" with scenarios, test_tabs {
  play(() => {
    party = gather(["Ann"])
    tab = party.host().open_tab("/games/{party.id}")
    tab.click("Words")
    tab.type("Words to add", "café, owl\nOwl  yo-yo; CAFE")
    tab.click("Add to the pool")
    expect tab.is_visible("Added 3 words. Left out 2 repeats.")
    expect tab.texts(css(".pool span")) == ["yo-yo", "owl", "café"]
    tab.click("Remove owl")
    expect tab.texts(css(".pool span")) == ["yo-yo", "café"]
    expect tab.is_visible("Add 18 more to play")

    tab.click("In the kitchen")
    expect tab.is_visible("42 words in the pool") and tab.is_visible("Back to the game")
  })
}

test "a mistake is named, and what was typed stays" with scenarios, test_tabs {
  play(() => {
    party = gather(["Ann"])
    tab = party.host().open_tab("/games/{party.id}/words")
    tab.type("Words to add", "owl what?")
    tab.click("Add to the pool")
    expect tab.is_visible("“what?” isn't a word of up to 24 letters, so nothing was added.")
    expect tab.value("Words to add") == "owl what?" and tab.is_visible("0 words in the pool")
  })
}

test "a pool holds 500 words and no more" with scenarios {
  play(() => {
    party = gather(["Ann"])
    _ = party.host().send(Server.pool.add(party.id, List.filled_by(500, i => "w{i}").join(" ")))
    expect party.host().send(Server.pool.add(party.id, "w1 owl")) fails e
      and e.message == "That would make 501 words, and a pool holds 500."
  })
}

test "a guest is told how many words there are, but can't see or change them" with scenarios {
  play(() => {
    party = gather(["Ann", "Bo"])
    _ = party.host().send(Server.pool.add(party.id, "owl kite"))
    bo = party.client("Bo")
    expect party.seen_by(bo).pool_size == 2
    expect bo.send(Server.pool.list(party.id)) fails e and e.kind is :forbidden
    expect bo.send(Server.pool.add(party.id, "owl")) fails e and e.kind is :forbidden
    expect bo.send(Server.pool.add_pack(party.id, :kitchen)) fails e and e.kind is :forbidden
    expect bo.send(Server.pool.remove(party.id, "owl")) fails e and e.kind is :forbidden
  })
}

test "if a round is scored as the used words are removed, just those that were shown go, or none"
    with scenarios {
  play(() => {
    party = stocked(["Ann", "Bo", "Cy"], 40)
    party.deal()
    party.play_out(1, 1)
    party.deal()
    party.give_clue()
    party.lock(:head, 1)
    (shown, guesser) = (party.used_words(), party.who_is(:belly))
    locking = Server.rounds.lock(party.id, 2, party.answer(:belly).words)
    removing = Server.pool.remove_used(party.id, shown)
    statuses = simulate(only: [], () => tasks.map_index(2, i => {
      if i == 0 {
        party.host().post_call(removing).status()
      } else {
        guesser.post_call(locking).status()
      }
    }))

    listed = party.host().send(Server.pool.list(party.id))
    expect (statuses[0], listed.size, listed.count(entry => entry.count > 0)) is (200, 30, 10)
      | (400, 40, 20)
  })
}
