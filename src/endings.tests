import test_tabs { css }
import server/scenarios { wait }
import ./account { joined }
import ./helpers { started }
import ./main { play }
import ./players

with scenarios

test "the host finishes the game, and everyone sees the result and the awards" with test_tabs {
  play(() => {
    party = started(["Ann", "Bo", "Cy"])
    (giver, head) = (party.name_of(:giver), party.name_of(:head))
    party.play_out(head_rank: 1, belly_rank: 2)
    party.deal()
    party.play_out(head_rank: 4, belly_rank: 3)

    (ann, bo) = (party.open("Ann"), party.open("Bo"))
    expect not bo.is_visible("Finish the game")
    ann.click("Finish the game")
    ann.click("Finish it")
    wait(2s)
    expect bo.is_visible("You scored 4 of 8 together")
    expect bo.texts(css(".award b")) == ["Ann, Bo, and Cy", giver, head]
  })
}

test "clues are judged by their average, and nobody gets an award for a zero" with test_tabs {
  play(() => {
    // The first giver gives twice, for 2 points each time, and the second once, for 3.
    party = started(["Ann", "Bo", "Cy"])
    party.play_out(3, 2)
    party.deal()
    second_giver = party.name_of(:giver)
    party.play_out(2, 2)
    for rank in [5, 3] {
      party.deal()
      party.play_out(rank, 2)
    }

    party.host().send(Server.endings.finish(party.id))
    expect party.open("Bo").texts(css(".award b"))[1..] == [second_giver, "Nobody"]
  })
}

test "a game can't be finished in mid-round, and then takes no more rounds or players" {
  play(() => {
    party = started()
    finishing = Server.endings.finish(party.id)
    expect party.host().send(finishing) fails e and e.message.contains("A round is being played")
    expect party.host().send(Server.endings.rematch(party.id)) fails e
      and e.message == "Finish this game first."
    party.play_out(1, 1)
    party.host().send(finishing)
    expect party.deal() fails e and e.message == "This game has finished."
    expect joined("Ed").send(Server.players.join(party.code)) fails e
      and e.message == "That game has finished."
  })
}

test "only the host finishes, replays or deletes a game" {
  play(() => {
    party = started()
    party.play_out(1, 1)
    bo = party.client("Bo")
    expect bo.send(Server.endings.finish(party.id)) fails e and e.kind is :forbidden
    party.host().send(Server.endings.finish(party.id))
    expect bo.send(Server.endings.rematch(party.id)) fails e and e.kind is :forbidden
    expect bo.send(Server.endings.delete(party.id)) fails e and e.kind is :forbidden
  })
}

test "a rematch has the same words and no scores, and the old players can follow" with test_tabs {
  play(() => {
    party = started()
    party.play_out(1, 1)
    party.host().send(Server.endings.finish(party.id))
    (ann, bo) = (party.open("Ann"), party.open("Bo"))
    ann.click("Play again with these words")
    wait(2s)
    bo.click("Go to the rematch")
    expect bo.is_visible("The pool has 40 words") and bo.texts(css(".roster b")) == ["Ann", "Bo"]

    // Pressing again, as on another device, leads to the same game.
    id = party.host().send(Server.endings.rematch(party.id))
    expect bo.address() == "/games/{id}"

    // The old game mustn't hand the new code to someone who has been removed.
    party.host().send(Server.players.remove(id, party.id_of("Bo")))
    expect party.seen_by(party.client("Bo")).rematch_code is none
  })
}

test "removing one player from a rematch doesn't cut the others off from it" with test_tabs {
  play(() => {
    party = started()
    party.play_out(1, 1)
    party.host().send(Server.endings.finish(party.id))
    id = party.host().send(Server.endings.rematch(party.id))
    for name in ["Bo", "Cy"] { party.open(name).click("Go to the rematch") }
    party.host().send(Server.players.remove(id, party.id_of("Bo")))

    for name in ["Ann", "Cy"] {
      tab = party.open(name)
      tab.click("Go to the rematch")
      expect tab.address() == "/games/{id}"
    }

    expect party.host().send(Server.endings.rematch(party.id)) == id
    expect party.open("Di").is_visible("There's a rematch. To join it, ask Ann for its code.")
  })
}

test "a deleted game is gone for everyone, and leaves the others alone" with test_tabs {
  play(() => {
    party = started()
    bo = party.client("Bo")
    _ = bo.send(Server.games.host("Saturday"))
    tab = party.host().open_tab("/games/{party.id}/players")
    tab.click("Delete this game")
    tab.click("Delete it")
    expect tab.address() == "/"
    expect party.seen_by(bo) fails e and e.kind is :not_found
    expect bo.send(Server.games.mine()).map(game => game.name) == ["Saturday"]
  })
}
