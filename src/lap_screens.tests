// A lap through the page, as each person sees it.
import test_tabs { BrowserTab, css }
import server/scenarios { wait }
import ../share/round_state { Role }
import ./account
import ./helpers { lapping, Party, stocked }
import ./main { play }
import ./players
import ./pool
import ./rounds

with scenarios, test_tabs

fn tab_labels(tab: BrowserTab) -> List<Text> { tab.texts(css("[role=tab]")) }

fn open_label(tab: BrowserTab) -> Text { tab.texts(css("[role=tab][aria-selected=true]"))[0] }

fn own_words(tab: BrowserTab) -> List<Text> { tab.texts(css(".mine .word")) }

// Moves a word of the open list up, and returns the new order.
fn reorder(tab: BrowserTab, index: Int) -> List<Text> {
  var order = own_words(tab)
  tab.click("Move {order[index]} up")
  order.swap(index - 1, index)
  order
}

test "a lap is offered before a single round, with the reason if it's refused" {
  play(() => {
    party = stocked(["Ann", "Bo", "Cy", "Di", "Ed"], 59)
    ann = party.open("Ann")
    expect ann.texts(css(".deals > *"))
      == ["Deal a lap", "A lap of 5 rounds needs 60 words in the pool.", "Deal round 1"]
    expect ann.is_disabled("Deal a lap") and ann.is_enabled("Deal round 1")

    _ = party.host().send(Server.pool.add(party.id, "owl"))
    expect party.open("Bo").texts(css(".deals > *")) == ["The host deals the first round."]
    wait(2s)
    ann.click("Deal a lap")
    expect tab_labels(ann) == ["Clue Your turn", "Head No clue yet", "Belly No clue yet"]
    expect ann.texts(css(".word")).size == 10 and ann.texts(css(".target")).size == 2
  })
}

test "someone whose deal comes second is shown the first, with no error" {
  play(() => {
    party = stocked(["Ann", "Bo", "Cy"], 40)
    ann = party.open("Ann")
    ann.set_network(:late_request(5s), only: "/_calls/rounds/deal")
    ann.click("Deal round 1")
    party.deal_lap()
    wait(30s)
    expect tab_labels(ann).size == 3 and ann.texts(css("[role=alert]")).all(text => text.is_empty())
  })
}

test "Bo keeps his typing, his focus and both orders, and is marked until he's done" {
  set_time_limit(3m)  // It needs a real browser.
  play(() => {
    party = lapping(["Ann", "Bo", "Cy", "Di", "Ed"])
    (bo, home) = (party.open("Bo"), party.client("Bo").open_tab("/"))
    bo.type("Your clue", "cra")
    party.give_clue("north", round: party.number_for("Bo", :head))
    party.play_out(1, 1, round: party.number_for("Bo", :audience))
    wait(2s)
    expect bo.value("Your clue") == "cra" and bo.is_focused("Your clue")

    bo.click("Head Your turn")
    bo.click("Clue Your turn")
    expect bo.value("Your clue") == "cra"
    bo.click("Give the clue")
    expect open_label(bo) == "Head Your turn" and bo.is_visible("north")

    party.give_clue("south", round: party.number_for("Bo", :belly))
    wait(2s)
    head = reorder(bo, 1)
    bo.click("Belly Your turn")
    belly = reorder(bo, 4)
    bo.reload()
    expect own_words(bo) == head
    bo.click("Lock my ranking")
    wait(2s)
    expect own_words(bo) == belly
      and tab_labels(bo) == ["Clue Done", "Head Done", "Belly Your turn"]
    expect marks(bo, home) == [true, true, true]

    bo.click("Lock my ranking")
    wait(2s)
    expect marks(bo, home) == [false, false, false]
    expect party.rounds_of("Bo")[party.number_for("Bo", :belly) - 1].belly.ranking == belly
  })
}

fn marks(game: BrowserTab, home: BrowserTab) -> List<Bool> {
  [
    game.title().starts_with("Your turn!"),
    game.count(css(".dot")) == 1,
    home.is_visible("Your turn"),
  ]
}

test "the marks show for someone who isn't in the lap's last round" {
  play(() => {
    party = lapping()
    name = party.name_of(:audience)
    party.play_out(1, 1, round: 4)
    expect marks(party.open(name), party.client(name).open_tab("/")) == [true, true, true]
  })
}

test "a clue brings its list up, but never in place of one that's being ranked" {
  set_time_limit(2m)  // It needs a real browser.
  play(() => {
    party = lapping()
    party.give_clue(round: party.number_for("Bo", :giver))
    bo = party.open("Bo")
    party.give_clue(round: party.number_for("Bo", :belly))
    wait(2s)
    order = reorder(bo, 2)
    party.give_clue(round: party.number_for("Bo", :head))
    wait(2s)
    expect open_label(bo) == "Belly Your turn" and own_words(bo) == order

    party.host().send(Server.rounds.call_off(party.id, party.number_for("Bo", :belly)))
    wait(2s)
    expect open_label(bo) == "Head Your turn" and tab_labels(bo)[2] == "Belly Called off"
  })
}

test "Play stays on a clue that's due, and the other tabs show how their rounds ended" {
  play(() => {
    party = lapping(["Ann", "Bo", "Cy"])
    (bo, head, belly) =
      (party.open("Bo"), party.number_for("Bo", :head), party.number_for("Bo", :belly))
    party.play_out(1, 3, round: head)
    party.host().send(Server.rounds.call_off(party.id, belly))
    wait(2s)
    expect open_label(bo) == "Clue Your turn" and bo.is_visible("Lap 1: 2 of 3 rounds over")

    bo.click("Head Done")
    listed = party.revealed_words(round: head)
    expect listed.size == 10 and bo.texts(css(".word")).sorted() == listed.sorted()
    expect bo.texts(css(".sum")) == ["The worse target came 3rd: 5 − 3 = 2"]

    bo.click("Belly Called off")
    expect bo.texts(css("[role=tabpanel]")) == ["Round {belly} was called off"]
    expect bo.texts(css(".word")).is_empty()
  })
}

// The names of the round's giver, head guesser and belly guesser.
fn trio_of(party: Party, number: Int) -> List<Text> {
  [Role.giver, :head, :belly].map(role => party.name_of(role, round: number))
}

test "a watcher sees whom each round waits for, and can open one that's revealed" {
  play(() => {
    party = lapping()
    party.give_clue("north", round: 2)
    party.give_clue("south", round: 3)
    party.lock(:head, 1, round: 3)
    party.play_out(2, 3, round: 4)
    ed = account.joined("Ed")
    tab = ed.open_tab("/games/{ed.send(Server.players.join(party.code))}")
    expect tab.is_visible("You're watching until the next deal.")
    expect tab.texts(css(".in-play b")) == [
      "Waiting for {trio_of(party, 1)[0]}'s clue",
      "Waiting for {trio_of(party, 2)[1..].join(" and ")} to rank for “north”",
      "Waiting for {trio_of(party, 3)[2]} to rank for “south”",
    ]
    expect tab.texts(css(".word")).is_empty() and not tab.screen().contains("Call off")

    tab.click(css("summary"))
    expect tab.texts(css(".word")).size == 10 and tab.texts(css(".target .rank")) == ["2", "3"]
    received = tab.received_text()
    listed = party.host().send(Server.pool.list(party.id))
    expect listed.count(entry => received.contains(entry.word)) == 10
  })
}

test "the host calls off a round that they aren't in, and then the rest, after being asked" {
  play(() => {
    party = lapping()
    party.play_out(3, 1, round: party.number_for("Ann", :giver))
    (ann, number) = (party.open("Ann"), party.number_for("Ann", :audience))
    expect not party.open("Bo").is_visible("Call off the rest of the lap")
    ann.click("Call off round {number}")
    ann.click("Call it off")
    ann.click("Call off the rest of the lap")
    ann.click("Play on")
    expect ann.count(css(".in-play")) == 2 and not ann.is_visible("Finish the game")

    ann.click("Call off the rest of the lap")
    ann.click("Call it off")
    expect ann.is_visible("Finish the game") and ann.texts(css(".together b")) == ["2 of 4"]
  })
}

test "once a lap is over, Play shows its total and each player's points, and steps through it" {
  play(() => {
    party = stocked(["Ann", "Bo", "Cy", "Di"], 50)
    party.deal()
    party.play_out(1, 1)
    party.deal_lap()
    tab = party.open("Bo")
    for (number, head, belly) in [(4, 5, 1), (2, 1, 1), (5, 2, 2), (3, 2, 3)] {
      party.play_out(head, belly, round: number)
    }

    wait(2s)
    left_out = [4, 3, 5, 2].flat_map(
      number => party.names.filter(name => party.number_for(name, :audience) == number)
    )
    expect tab.is_visible("The lap scored 9 of 16")
    expect tab.texts(css(".shares li"))
      == ["{left_out[0]} 9", "{left_out[1]} 7", "{left_out[2]} 6", "{left_out[3]} 5"]

    expect tab.is_disabled("Previous")
    for points in ["4", "2", "0"] {
      expect tab.texts(css(".points b")) == [points]
      tab.click("Next")
    }

    expect tab.texts(css(".target .rank")) == ["2", "2"] and tab.is_disabled("Next")
    tab.click("Previous")
    expect tab.texts(css(".target .rank")) == ["5", "1"]
    tab.click("Deal a lap")
    expect open_label(tab) == "Clue Your turn" and tab.is_visible("Lap 2: 0 of 4 rounds over")
  })
}

test "a lap that's all called off has no reveals, and marks whoever has left" {
  play(() => {
    party = lapping(["Ann", "Bo", "Cy"])
    party.client("Cy").send(Server.players.leave(party.id))
    tab = party.open("Bo")
    expect tab.is_visible("The lap scored 0 of 0") and not tab.is_visible("Next")
    expect tab.texts(css(".shares li")).sorted() == ["Ann 0", "Bo 0", "Cy Left 0"]
  })
}

test "the history groups rounds by lap, among the single ones" {
  play(() => {
    party = lapping(["Ann", "Bo", "Cy"])
    party.play_out(1, 1, round: 1)
    party.play_out(4, 1, round: 3)
    party.host().send(Server.rounds.call_off_lap(party.id, 1))
    party.deal()
    tab = party.open("Bo")
    expect tab.texts(css(".past-lap .badge")) == ["1 point", "4 points"]

    party.play_out(3, 3)
    party.deal_lap()
    tab.click("Rounds")
    expect tab.texts(css(".past-lap h2")) == ["Lap 1"]
    party.play_out(2, 1, round: 6)
    wait(2s)
    expect tab.texts(css(".past-lap h2, summary .badge, .called-off")) == [
      "Lap 2",
      "3 points",
      "2 points",
      "Lap 1",
      "1 point",
      "Round 2 was called off.",
      "4 points",
    ]
    expect tab.texts(css(".history > details summary .badge")) == ["2 points"]
    expect tab.texts(css(".past-lap hgroup p"))
      == ["Rounds 5 to 7 scored 3 of 4 so far", "Rounds 1 to 3 scored 5 of 8"]
  })
}

test "How to play explains laps" {
  play(() => {
    tab = account.joined("Ann").open_tab("/how-to-play")
    expect tab.screen().contains("A lap has one round for each ready player.")
  })
}

// ## Fitting the screen

// How many of these are wholly between the top bar and the foot of an 800-pixel screen.
fn count_on_screen(tab: BrowserTab, target: Str) -> Int {
  tab.bounding_boxes(target).count(box => box.y >= 50.0 and box.y + box.height <= 800.0)
}

test "a phone shows the clue's field and the lock button with their words, without scrolling" {
  set_time_limit(3m)  // It needs a real browser.
  kind = each(rounds.Kind.all)
  play(() => {
    party = lapping(["Ann", "Bo", "Cy"])
    for number in 1..=3 { party.play_out(1, 1, round: number) }
    tabs = party.names.map(name => party.open(name))
    for tab in tabs {
      tab.resize(390, 800)
      tab.scroll_by(css("html"), 0.0, 500.0)
    }

    party.host().send(Server.rounds.deal(party.id, 4, kind))
    wait(2s)
    trio = trio_of(party, 4).map(name => tabs[party.names.find(name) else never])
    (giver, guesser) = (trio[0], trio[1])
    expect count_on_screen(giver, "Your clue") == 1 and count_on_screen(giver, css(".word")) == 10

    for number in 4..=party.number() { party.give_clue(round: number) }
    wait(2s)
    expect count_on_screen(guesser, "Lock my ranking") == 1
    expect count_on_screen(guesser, css(".mine .word, .clue strong")) == 6
  })
}

test "a laptop shows a lap's giver both lists and the clue's field, without scrolling" {
  set_time_limit(3m)  // It needs a real browser.
  play(() => {
    bo = lapping(["Ann", "Bo", "Cy"]).open("Bo")
    bo.resize(1280, 800)
    expect count_on_screen(bo, "Your clue") == 1 and count_on_screen(bo, css(".giving .word")) == 10
  })
}

test "a lap fits across a phone, with the widest names and clue that there can be" {
  set_time_limit(3m)  // It needs a real browser.
  play(() => {
    party = lapping(["W", "M", "Q", "O"].map(letter => letter.repeat(24)))
    tab = party.open(party.names[0])
    tab.resize(360, 800)
    party.give_clue("M".repeat(24), round: party.number_for(party.names[0], :audience))
    party.play_out(1, 1, round: party.number_for(party.names[0], :head))
    wait(2s)
    for link in ["Call off the rest of the lap", "Call it off", "Rounds"] {
      tab.click(link)
      expect not tab.overflows_horizontally(css("html"))
    }
  })
}
