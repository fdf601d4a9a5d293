import test_tabs { BrowserTab, css }
import server/scenarios
import ./endings
import ./games
import ./helpers { gather, Party, started }
import ./main { play }
import ./players
import ./pool
import ./round { half_locked, Round, scored }
import ./rounds
import ./game_view
import ./account
import ./sight

test "only the rounds that a player was in, and that were scored, count for them" {
  played = [
    scored(1, 1),
    scored(1, 4),
    Round { ..scored(3, 2), giver_id: "di" },
    half_locked(1).called_off(),
    half_locked(1),
  ]
  rounds = played.map(round => sight.seen_by(round, each("ann", "bo")))
  expect tally(rounds, "ann")
    == Tally { points: 5, rounds: 2, clues: 2, clue_points: 5, bullseyes: 0 }
  expect tally(rounds, "bo")
    == Tally { points: 7, rounds: 3, clues: 0, clue_points: 0, bullseyes: 2 }
  expect tally(rounds, "cy").bullseyes == 1 and tally(rounds, "di").points == 2
  expect group_score(rounds) == GroupScore { points: 7, possible: 12, rounds: 3, perfect_rounds: 1 }
}

test "the roster and the standings show each player's figures" with scenarios, test_tabs {
  play(() => {
    party = started()
    (giver, head) = (party.name_of(:giver), party.name_of(:head))
    (belly, watcher) = (party.name_of(:belly), party.name_of(:audience))
    tab = party.tab_of(:audience)
    expect tab.texts(css(".roster div:has(.gives) b")) == [giver]
    expect tab.texts(css(".roster div:has(.pats) b")) == [head]
    expect tab.texts(css(".roster div:has(.rubs) b")) == [belly]

    party.play_out(head_rank: 1, belly_rank: 2)
    tab.reload()
    expect tab.texts(css(".roster .total")) == ["3", "3", "3", "0"]
    expect tab.texts(css(".roster b"))[3] == watcher and tab.texts(css(".together b")) == ["3 of 4"]

    tab.click("Scores")
    rows = tab.texts(css("tbody tr > *")).chunks(5).map(cells => cells.join(" "))
    expect rows.has("{giver} 3 1 3 0")
      and rows.has("{head} 3 1 0 1")
      and rows.has("{belly} 3 1 0 0")
    expect rows.last() == "{watcher} 0 0 0 0"
  })
}

test "the group's figures leave out a round that was called off" with scenarios, test_tabs {
  set_time_limit(2m)  // It needs a real browser.
  play(() => {
    party = started()
    tab = party.host().open_tab("/games/{party.id}/scores")
    expect tab.is_visible("No round has been scored yet.")
    party.host().send(Server.rounds.call_off(party.id, 1))
    for (head_rank, belly_rank) in [(1, 1), (5, 1), (2, 2)] {
      party.deal()
      party.play_out(head_rank, belly_rank)
    }

    tab.reload()
    expect tab.texts(css(".stats dd")) == ["7 of 12", "2.3", "1"]
    expect tab.texts(css(".bars b")) == ["4", "0", "3"]
    expect tab.texts(css(".bars small")) == ["R2", "R3", "R4"]
    expect tab.bounding_boxes(css(".bar")).map(box => box.height) == [84.0, 4.0, 64.0]
  })
}

// ## People who have left

// Plays a round that scores `points`, with everyone but these three sitting out.
fn play_with(party: Party, trio: [Str], points: Int) {
  for seat in party.seen_by(party.host()).seats {
    party.host().send(Server.players.set_sitting_out(party.id, seat.id, not trio.has(seat.name)))
  }

  _ = party.host().send(Server.pool.add_pack(party.id, :outdoors))
  party.deal()
  party.play_out(1, 5 - points)
}

fn standings_on(tab: BrowserTab) -> List<Text> {
  tab.click("Scores")
  standings_on_page(tab)
}

// Each row's player and points.
fn standings_on_page(tab: BrowserTab) -> List<Text> {
  tab.texts(css("tbody tr > *")).chunks(5).map(cells => "{cells[0]}: {cells[1]}")
}

test "a host who removes the winner doesn't change the results" with scenarios, test_tabs {
  play(() => {
    party = gather(["Ann", "Bo", "Cy", "Di"])
    for (one, other) in [("Ann", "Cy"), ("Ann", "Cy"), ("Ann", "Di"), ("Ann", "Di"), ("Cy", "Di")] {
      play_with(party, ["Bo", one, other], points: 4)
    }

    party.host().send(Server.endings.finish(party.id))
    awards = party.open("Cy").texts(css(".award b"))
    party.host().send(Server.players.remove(party.id, party.id_of("Bo")))

    tab = party.open("Cy")
    expect tab.texts(css(".award b"))[0] == "Bo" and awards[0] == "Bo"
    expect tab.has_text(css(".award:first-child"), "Bo has left")
    expect tab.texts(css(".roster .total")) == ["20", "16", "12", "12"]
    expect tab.texts(css(".roster div:has(.left) b")) == ["Bo"]
    expect standings_on(tab) == ["Bo Left: 20", "Ann: 16", "Cy: 12", "Di: 12"]

    bo = party.client("Bo")
    expect bo.send(Server.games.mine()).is_empty()
    expect party.seen_by(bo) fails gone
      and bo.send(Server.game_view.show("no-such-game")) fails missing
      and gone == missing
  })
}

test "someone who leaves keeps their row if they were in a scored round, and has it on their return"
    with scenarios, test_tabs {
  play(() => {
    party = gather(["Ann", "Bo", "Cy", "Di"])
    for points in [4, 3] { play_with(party, ["Ann", "Bo", "Cy"], points) }

    // Di's only round is called off when they leave.
    for (name, is_out) in [("Bo", true), ("Di", false)] {
      party.host().send(Server.players.set_sitting_out(party.id, party.id_of(name), is_out))
    }

    party.deal()
    for name in ["Di", "Cy"] { party.client(name).send(Server.players.leave(party.id)) }
    expect standings_on(party.open("Bo")) == ["Ann: 7", "Bo: 7", "Cy Left: 7"]
    _ = party.client("Cy").send(Server.players.join(party.code))
    expect standings_on(party.open("Bo")) == ["Ann: 7", "Bo: 7", "Cy: 7"]
  })
}

test "those who have left take no place and aren't dealt in, and each can be found in the standings"
    with scenarios, test_tabs {
  play(() => {
    party = gather(["Ann"])
    _ = party.host().send(Server.pool.add_pack(party.id, :outdoors))
    for pair in 0..13 {
      names: List<Text> = ["a{pair}", "b{pair}"]
      guests = names.map(name => account.joined(name))
      for guest in guests { _ = guest.send(Server.players.join(party.code)) }
      trio = Party { ..party, names: party.names + names, clients: party.clients + guests }
      trio.deal()
      trio.play_out(1, 1)
      for guest in guests { guest.send(Server.players.leave(party.id)) }
    }

    tab = party.open("Ann")
    first_page = standings_on(tab)
    tab.click("Next page")
    rows = first_page + standings_on_page(tab)
    expect rows.size == 27
      and rows[0] == "Ann: 52"
      and rows.count(row => row.ends_with("Left: 4")) == 26
  })
}
