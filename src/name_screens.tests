// Names through the page. None may pass for another's, or change how a sentence reads.
import test_tabs { BrowserTab, css }
import server/scenarios { wait }
import ./account { joined }
import ./endings
import ./helpers { gather, Party, stocked }
import ./main { play }
import ./players
import ./pool

with scenarios, test_tabs

// Ann and Bo, and then a guest with each of these names. The party calls those "guest0" and so on.
fn with_guests(names: [Text]) -> Party {
  var party = stocked(["Ann", "Bo"], 60)
  for at, name in names {
    party.names.push("guest{at}")
    party.clients.push(joined("guest{at}", shown_as: name))
    _ = party.clients[2 + at].send(Server.players.join(party.code))
  }

  party
}

// ## Repeated names

// People called "Bo", " bo " and "Bo (2)" have joined in that order. The party has their labels.
fn namesakes() -> Party {
  party = gather(["Bo"])
  guests = [joined("second", shown_as: " bo "), joined("third", shown_as: "Bo (2)")]
  for guest in guests { _ = guest.send(Server.players.join(party.code)) }
  _ = party.host().send(Server.pool.add_pack(party.id, :kitchen))
  Party { ..party, names: ["Bo", "bo (2)", "Bo (2) (2)"], clients: party.clients + guests }
}

test "people who share a name are told apart in the same way on every screen" {
  play(() => {
    party = namesakes()
    party.deal()
    party.play_out(1, 1)
    for name in party.names {
      tab = party.open(name)
      expect tab.texts(css(".roster b")) == party.names
      expect tab.is_visible("{party.name_of(:giver)}'s clue")
      expect tab.texts(css(".panel header p")) == [party.name_of(:head), party.name_of(:belly)]
      tab.click("Players")
      expect tab.texts(css(".seats b")) == party.names
      expect tab.texts(css(".seats .avatar")) == ["B", "b2", "B2"]
      tab.click("Scores")
      expect tab.texts(css("tbody tr > :first-child")) == party.names
      tab.click("Pat and Rub")
      expect tab.is_visible("Bo, bo (2), and Bo (2) (2)")
    }
  })
}

test "removing one of the namesakes changes nobody's label, in the round or the awards" {
  play(() => {
    party = namesakes()
    party.deal()
    party.play_out(1, 1)
    (giver, tab) = (party.name_of(:giver), party.open("Bo"))
    tab.click("Players")
    tab.click("Remove bo (2)")
    tab.click("Remove them")
    expect tab.texts(css(".seats b")) == ["Bo", "Bo (2) (2)"]

    tab.click("Rounds")
    expect tab.is_visible("Round 1, by {giver}")
    party.host().send(Server.endings.finish(party.id))
    tab.click("Play")
    expect tab.texts(css(".award b"))[..2] == ["Bo, Bo (2) (2), and bo (2)", giver]
    expect tab.is_visible("bo (2) has left")
  })
}

test "a change of name can number someone who joined later, until it's changed back" {
  play(() => {
    party = stocked(["Ann", "Bo", "Cy"], 20)
    tab = party.open("Cy")
    party.rename("Bo", "cy")
    wait(2s)
    expect tab.texts(css(".roster b")) == ["Ann", "cy", "Cy (2)"]
    party.rename("Bo", "Bo")
    wait(2s)
    expect tab.texts(css(".roster b")) == ["Ann", "Bo", "Cy"]
  })
}

test "a blank Braille cell or hieroglyph doesn't make a different name" {
  play(() => {
    tab = with_guests(["Bo\u{2800}", "Bo\u{13441}", "Bob"]).open("Ann")
    expect tab.texts(css(".roster b")) == ["Ann", "Bo", "Bo\u{2800} (2)", "Bo\u{13441} (3)", "Bob"]
  })
}

// ## Direction

fn tour(tab: BrowserTab) -> Text {
  var seen = tab.screen()
  for link in ["Rounds", "Scores", "Players", "Your account", "Pat and Rub"] {
    tab.click(link)
    seen += tab.screen()
  }

  seen
}

test "a right-to-left override in a name does nothing, on anyone's screen" {
  viewer = each("Ann", "Bo", "guest0")
  play(() => {
    party = with_guests(["\u{202e}oB"])
    party.deal_lap()
    party.play_out(1, 1, round: party.number_for("Ann", :giver))
    tab = party.open(viewer)
    expect tab.texts(css(".roster b")) == ["Ann", "Bo", "oB"]
    expect tab.is_visible("Waiting for oB's clue")
    expect not tour(tab).contains("\u{202e}")
  })
}

test "a giver's targets are drawn from left to right, whoever is guessing" {
  set_time_limit(3m)  // It needs a real browser.
  name = each("\u{202e}oB", "דנה")
  play(() => {
    party = with_guests([name])
    party.deal_lap()
    for giver in ["Ann", "Bo"] {
      tab = party.open(giver)
      (head, belly) = (tab.bounding_box(css(".to-head")), tab.bounding_box(css(".to-belly")))
      expect head.y == belly.y and head.x < belly.x
    }
  })
}

// Without the isolates, a browser would draw the two as one phrase, with the second on the left.
test "right-to-left names keep their places in a list, and their initials" {
  play(() => {
    party = with_guests(["דנה", "שרה", "Cy"])
    tab = party.open("Ann")
    expect tab.texts(css(".roster .avatar")) == ["A", "B", "ד", "ש", "C"]
    tab.click("Pat and Rub")
    expect tab.is_visible("Ann, Bo, \u{2068}דנה\u{2069}, \u{2068}שרה\u{2069}, and Cy")
  })
}
