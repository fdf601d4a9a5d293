import tasks
import test_tabs { css }
import server/scenarios { becomes_true, wait }
import ./account { joined }
import ./helpers { gather, started }
import ./main { play }
import ./games
import ./pool

with scenarios

test "a friend sees what a code is for, and joins once however they type it" {
  play(() => {
    (party, cy) = (gather(["Ann", "Bo"]), joined("Cy"))
    expect cy.send(Server.players.invitation(party.code))
      == Invitation { game_name: "Friday night", host_name: "Ann", player_count: 2, game_id: none }
    expect cy.send(Server.players.join(party.code.lower_ascii().replace("-", " "))) == party.id
    expect cy.send(Server.players.join(party.code)) == party.id
    expect party.seen_by(cy).seats.map(seat => seat.name) == ["Ann", "Bo", "Cy"]
  })
}

test "without the code, a stranger can't see a game or join it" {
  play(() => {
    (party, stranger) = (gather(["Ann"]), joined("Mal"))
    expect party.seen_by(stranger) fails e and e.kind is :not_found
    expect stranger.send(Server.players.join(each("", "AAAA-AAAA", party.id))) fails e
      and e.message.contains("No game has that code")
    expect stranger.send(Server.games.mine()).is_empty()
  })
}

test "of three people who race for the last seat, one gets it" {
  play(() => {
    party = gather(List.filled_by(11, i => "p{i}"))
    latecomers = ["x", "y", "z"].map(name => joined(name))
    replies = tasks.map_index(3, i => latecomers[i].post_call(Server.players.join(party.code)))
    expect replies.count(reply => reply.contains("That game is full")) == 2
    expect party.seen_by(party.host()).seats.size == 12
  })
}

test "someone who sits out isn't dealt in, and gives the next clue when they're back"
    with test_tabs {
  play(() => {
    party = gather(["Ann", "Bo", "Cy", "Di"])
    _ = party.host().send(Server.pool.add_pack(party.id, :kitchen))
    tab = party.client("Di").open_tab("/games/{party.id}/players")
    expect not tab.is_visible("Sit out: Bo") and not tab.is_visible("Remove Bo")
    tab.click("Sit out: Di")
    expect tab.texts(css(".seats small"))
      == ["Playing, and hosting", "Playing", "Playing", "Sitting out"]
    for _ in 0..3 {
      party.deal()
      expect party.name_of(:audience) == "Di"
      party.play_out(1, 1)
    }

    tab.click("Deal in: Di")
    party.deal()
    expect party.name_of(:giver) == "Di"
  })
}

test "only the host benches or removes someone else, and can't leave" {
  play(() => {
    party = gather(["Ann", "Bo", "Cy"])
    (ann, bo, cy_id) = (party.host(), party.client("Bo"), party.id_of("Cy"))
    expect bo.send(Server.players.set_sitting_out(party.id, cy_id, true)) fails e
      and e.kind is :forbidden
    expect bo.send(Server.players.remove(party.id, cy_id)) fails e and e.kind is :forbidden
    expect ann.send(
      each(Server.players.leave(party.id), Server.players.remove(party.id, party.id_of("Ann")))
    ) fails e and e.message == "A host can't leave their own game."

    ann.send(Server.players.set_sitting_out(party.id, cy_id, true))
    expect party.deal() fails e and e.message == "A round needs 3 players who are ready."
  })
}

test "a removed player is shut out, even with the code that they had" with test_tabs {
  play(() => {
    party = started(["Ann", "Bo", "Cy"])
    bo = party.client("Bo")
    (bos_tab, anns_tab) =
      (bo.open_tab("/games/{party.id}"), party.host().open_tab("/games/{party.id}/players"))
    anns_tab.click("Remove Bo")
    anns_tab.click("Remove them")
    expect anns_tab.texts(css(".seats b")) == ["Ann", "Cy"]
    expect becomes_true(
      5s,
      () => bos_tab.is_visible("You aren't in this game, or it has been deleted."),
    )
    expect bo.send(Server.players.join(party.code)) fails e and e.kind is :not_found
    expect party.sight(party.host()).stage is :called_off
  })
}

test "a round goes on if a watcher leaves, and is called off if one of its trio does"
    with test_tabs {
  play(() => {
    party = gather(["Ann", "Bo", "Cy", "Di", "Ed"])
    party.host().send(Server.players.set_sitting_out(party.id, party.id_of("Ann"), true))
    _ = party.host().send(Server.pool.add_pack(party.id, :kitchen))
    party.deal()
    watcher =
      party.clients[1..].first_where(client => party.sight(client).role is :audience) else never
    tab = party.who_is(each(:giver, :head, :belly)).open_tab("/games/{party.id}/players")

    watcher.send(Server.players.leave(party.id))
    expect party.sight(party.host()).stage is :awaiting_clue
    wait(2s)
    tab.click("Leave")
    tab.click("Leave it")
    expect party.sight(party.host()).stage is :called_off and tab.address() == "/"
  })
}

test "someone who has left is still named in their rounds, and has their points if they return" {
  play(() => {
    party = started(["Ann", "Bo", "Cy"])
    party.play_out(2, 1)
    (bo, bo_id) = (party.client("Bo"), party.id_of("Bo"))
    bo.send(Server.players.leave(party.id))
    expect party.seen_by(party.host()).names.get(bo_id) == "Bo"
    _ = bo.send(Server.players.join(party.code))
    expect party.seen_by(bo).standings.map(row => row.tally.points) == [3, 3, 3]
  })
}
