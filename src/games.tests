import tasks
import test_tabs { BrowserTab, css, open_tab }
import server/scenarios { anonymous, becomes_true, wait }
import ./account { join_by_form, joined }
import ./helpers { gather, started }
import ./main { play }
import ./endings
import ./game_view
import ./players

with scenarios

test "anyone with an account can host a game, and their newest is listed first" {
  play(() => {
    bo = gather(["Ann", "Bo"]).client("Bo")
    _ = bo.send(Server.games.host("Saturday"))
    listed = bo.send(Server.games.mine())
    expect listed.map(game => game.name) == ["Saturday", "Friday night"]
    expect listed[0].player_names == ["Bo"] and listed[1].player_names == ["Ann", "Bo"]
    expect anonymous().send(Server.games.host("Friday")) fails e and e.kind is :signed_out
  })
}

test "a host starts a game, and a new friend joins by its link" with test_tabs {
  play(() => {
    ann = joined("Ann").open_tab("/")
    ann.type("Name of the game", "Friday night")
    ann.click("Start hosting")
    ann.click("Copy the link")
    (_, code) = (ann.copied() else "").cut_text("/join/")
    expect code == ann.texts(css(".code"))[0]

    bo = open_tab("/join/{code else ""}", browser: "phone")
    join_by_form(bo, "Bo")
    expect bo.is_visible("Ann invites you to") and bo.is_visible("1 player so far")
    bo.click("Join the game")
    expect bo.address() == ann.address() and bo.is_visible("Hosted by Ann")
    expect becomes_true(2s, () => ann.count(css(".roster li")) == 2)
  })
}

test "a guest who opens the link again is led back to the game" with test_tabs {
  play(() => {
    party = gather(["Ann", "Bo"])
    tab = party.client("Bo").open_tab("/")
    expect tab.texts(css(".games h2, .games .badge")) == ["Friday night", "Warming up"]

    tab.visit("/join/{party.code}")
    expect tab.is_visible("2 players so far") and not tab.is_visible("Join the game")
    tab.click("You're in. Go to the game")
    expect tab.address() == "/games/{party.id}" and tab.texts(css("[aria-current]")) == ["Play"]
    expect tab.texts(css(".roster b")) == ["Ann", "Bo"]
  })
}

test "a mistyped code is explained, and the right one leads to the game" with test_tabs {
  play(() => {
    (party, tab) = (gather(["Ann"]), joined("Bo").open_tab("/"))
    tab.type("Invitation code", "AAAA-AAAA")
    tab.click("Join")
    expect tab.is_visible("No game has that code. Check it, or ask the host for a new one.")
    tab.type("Invitation code", party.code)
    tab.click("Join")
    expect tab.address() == "/games/{party.id}"
    tab.click("Pat and Rub")
    expect tab.texts(css(".games h2")) == ["Friday night"] and tab.is_visible("Ann and Bo")
  })
}

test "the list of games says whose turn it is" with test_tabs {
  play(() => {
    party = started()
    tabs = [party.who_is(:giver), party.who_is(:head), party.who_is(:belly)].map(
      client => client.open_tab("/")
    )
    expect badges(tabs) == ["Your turn", "Round 1", "Round 1"]
    party.give_clue()
    expect badges(tabs) == ["Round 1", "Your turn", "Your turn"]
    party.lock(:head, 1)
    expect badges(tabs) == ["Round 1", "Round 1", "Your turn"]
    party.lock(:belly, 1)
    party.host().send(Server.endings.finish(party.id))
    expect badges(tabs) == ["Finished", "Finished", "Finished"]
  })
}

fn badges(tabs: [BrowserTab]) -> List<Text> {
  wait(2s)
  tabs.flat_map(tab => tab.texts(css(".games .badge")))
}

test "a hidden tab's title says when it's your turn" with test_tabs {
  play(() => {
    party = started()
    tab = party.tab_of(:belly)
    tab.hide()
    expect tab.title() == "Friday night"
    party.give_clue()
    expect becomes_true(30s, () => tab.title() == "Your turn! Friday night")
  })
}

// ## The limit on hosting

const too_many = "You can host up to 50 games, counting finished ones. Delete one to make room."

test "a host with 50 games has to delete one before starting another or a rematch" {
  play(() => {
    party = gather(["Ann", "Bo"])
    (ann, bo) = (party.host(), party.client("Bo"))
    ann.send(Server.endings.finish(party.id))
    others = List.filled_by(49, _ => ann.send(Server.games.host("Another")))
    expect ann.send(Server.games.host("One more")) fails e and e.message == too_many
    expect ann.send(Server.endings.rematch(party.id)) fails e and e.message == too_many

    // Being a guest is neither limited nor counted.
    bos_id = bo.send(Server.games.host("Saturday"))
    expect ann.send(Server.players.join(bo.send(Server.game_view.show(bos_id)).code)) == bos_id

    ann.send(Server.endings.delete(others[0]))
    rematch_id = ann.send(Server.endings.rematch(party.id))
    expect ann.send(Server.games.host("One more")) fails e and e.message == too_many
    expect ann.send(Server.endings.rematch(party.id)) == rematch_id
  })
}

test "of a host's three requests for their last game, one succeeds, and the page says why"
    with test_tabs {
  play(() => {
    party = gather(["Ann"])
    ann = party.host()
    ann.send(Server.endings.finish(party.id))
    for _ in 0..48 { _ = ann.send(Server.games.host("Another")) }
    replies = tasks.map_index(3, _ => ann.post_call(Server.games.host("The last")))
    expect replies.count(reply => reply.contains(too_many)) == 2
    expect ann.send(Server.games.mine()).size == 50

    tab = party.open("Ann")
    tab.click("Play again with these words")
    expect tab.is_visible(too_many)
    tab.reload()
    tab.click("Pat and Rub")
    tab.type("Name of the game", "One more")
    tab.click("Start hosting")
    expect tab.has_text(css("aside"), too_many)
  })
}
