// A single round through the page, as each person sees it.
import test_tabs { BrowserTab, css }
import server/scenarios { becomes_true, wait }
import ../share/round_state { Role }
import ./account
import ./endings
import ./helpers { arrange, gather, Party, started, stocked }
import ./main { play }
import ./players
import ./pool
import ./rounds

with scenarios, test_tabs

fn words_on(tab: BrowserTab, side: Str) -> List<Text> { tab.texts(css(".{side} .word")) }

test "the lobby says what's missing, and then the host deals" {
  play(() => {
    party = gather(["Ann", "Bo"])
    (ann, bo) = (party.open("Ann"), party.open("Bo"))
    expect ann.texts(css(".steps li")) == ["Invite 1 more player", "Add 20 words to the pool"]
    expect bo.is_visible("Ann is choosing the words") and not ann.is_visible("Deal round 1")

    _ = account.joined("Cy").send(Server.players.join(party.code))
    _ = party.host().send(Server.pool.add_pack(party.id, :kitchen))
    wait(2s)
    expect bo.texts(css(".steps li")) == ["There are enough players", "The pool has 40 words"]
    expect bo.is_visible("The host deals the first round.")
    ann.click("Deal round 1")
    expect becomes_true(2s, () => bo.count(css(".panel")) == 2)
  })
}

test "the giver sees both lists and their targets, a guesser one list, and the audience none" {
  play(() => {
    party = started()
    (head, belly, giver) = (party.answer(:head), party.answer(:belly), party.tab_of(:giver))
    expect words_on(giver, "head") == head.words and words_on(giver, "belly") == belly.words
    expect giver.texts(css(".target .word")) == [head.target, belly.target]
    (pat, rub) = (party.name_of(:head), party.name_of(:belly))
    expect giver.texts(css(".panel header p")) == [pat, rub]
    expect giver.has_text(
      css(".brief"),
      "Steer {pat} to {head.target} and {rub} to {belly.target},",
    )

    guesser = party.tab_of(:belly)
    expect words_on(guesser, "head").is_empty() and words_on(guesser, "belly") == belly.words
    expect guesser.count(css(".target")) == 0 and not guesser.is_visible("Give the clue")
    expect party.tab_of(:audience).count(css(".word")) == 0
  })
}

test "the giver is told why a clue is refused, and the others see the one that isn't" {
  play(() => {
    party = started()
    (giver, guesser, listed) =
      (party.tab_of(:giver), party.tab_of(:head), party.answer(:belly).words[4])
    giver.type("Your clue", listed.upper_ascii())
    giver.click("Give the clue")
    expect giver.is_visible("“{listed}” is on a list, so it can't be your clue.")
    giver.type("Your clue", "{listed}ish")
    giver.click("Give the clue")
    expect giver.is_visible(
      "“{listed}” is on a list, so your clue can't begin with it, or be the start of it."
    )
    giver.type("Your clue", "two words")
    giver.click("Give the clue")
    expect giver.has_text(css("form"), "A clue is one word of up to 24 letters")

    giver.type("Your clue", " crater ")
    giver.type("Why? Shown at the end (optional)", "Both have holes.")
    giver.click("Give the clue")
    expect becomes_true(2s, () => guesser.texts(css(".clue strong")) == ["crater"])
    expect guesser.is_visible("{party.name_of(:giver)}'s clue")
    expect not guesser.received_text().contains("Both have holes")
  })
}

test "an explanation can have 200 characters, and a longer one leaves the clue in its field" {
  play(() => {
    party = started()
    (tab, why) = (party.tab_of(:giver), "Why? Shown at the end (optional)")
    tab.type("Your clue", "hint")
    tab.type(why, "é".repeat(201))
    tab.click("Give the clue")
    expect tab.is_visible("Keep your explanation to 200 characters.")
    expect party.sight(party.host()).clue is none and tab.value("Your clue") == "hint"

    tab.type(why, "é".repeat(200))
    tab.click("Give the clue")
    seen = party.sight(party.who_is(:giver))
    expect seen.clue == "hint" and seen.explanation == "é".repeat(200)
  })
}

test "a guesser calls a round off after being asked, and can deal the next" {
  play(() => {
    tab = started().tab_of(:head)
    tab.click("Call off this round")
    tab.click("Call it off")
    expect tab.is_visible("Round 1 was called off")
    tab.click("Deal round 2")
    expect tab.is_visible("Round 2")
  })
}

test "both guessers rank and lock, and then everyone sees both lists and the score" {
  set_time_limit(2m)  // It needs a real browser.
  play(() => {
    party = started()
    (head, belly) = (party.answer(:head).with_target_at(2), party.answer(:belly).with_target_at(4))
    (pat, rub, watcher) = (party.tab_of(:head), party.tab_of(:belly), party.tab_of(:audience))
    expect not pat.is_visible("Lock my ranking")
    party.give_clue("crater", "Both have holes.")
    wait(2s)

    // Pat's lock arrives while Rub is still arranging, and mustn't undo their work.
    arrange(rub, belly)
    arrange(pat, head)
    pat.click("Lock my ranking")
    wait(2s)
    expect words_on(pat, "head") == head and words_on(pat, "belly").is_empty()
    expect watcher.texts(css(".progress")) == ["Locked in", "Ranking…"]

    rub.click("Lock my ranking")
    wait(2s)
    for tab in [pat, rub, watcher] {
      expect words_on(tab, "head") == head and words_on(tab, "belly") == belly
      expect tab.texts(css(".target .rank")) == ["2", "4"]
      expect tab.texts(css(".progress")) == ["Target 2nd", "Target 4th"]
      expect tab.texts(css(".points b")) == ["1"] and tab.is_visible("Both have holes.")
      expect tab.texts(css(".sum")) == ["The worse target came 4th: 5 − 4 = 1"]
    }
  })
}

test "earlier rounds are listed newest first, but not the one in play" {
  play(() => {
    party = started()
    first = "“glow” for {party.answer(:head).target} and {party.answer(:belly).target}"
    by_line = "Round 1, by {party.name_of(:giver)}"
    party.play_out(1, 1, clue: "glow")
    party.deal()
    party.host().send(Server.rounds.call_off(party.id, 2))
    party.deal()
    party.play_out(3, 2)
    party.deal()

    tab = party.tab_of(:audience)
    expect tab.texts(css("summary .badge")) == ["2 points"]
    tab.click("Rounds")
    expect tab.texts(css("summary .badge, .called-off"))
      == ["2 points", "Round 2 was called off.", "4 points"]
    expect tab.is_visible(first) and tab.is_visible(by_line)
  })
}

fn instructions(tabs: [BrowserTab]) -> List<Text> {
  wait(2s)
  tabs.flat_map(tab => tab.texts(css(".instruction")))
}

test "each of the trio is told what to do next" {
  play(() => {
    party = started()
    (first, second) = each((Role.head, Role.belly), (Role.belly, Role.head))
    tabs = [party.tab_of(:giver), party.tab_of(first), party.tab_of(second)]
    reading = "You're guessing. Read your list while {party.name_of(:giver)} thinks."
    expect instructions(tabs)
      == ["You're the giver. Find one word for both targets.", reading, reading]

    party.give_clue()
    party.lock(first, 1)
    expect instructions(tabs) == [
      "Your clue is out. Keep a straight face.",
      "You're locked in. Now for the other half.",
      "Rank your words, best match first.",
    ]
  })
}

test "a watcher is told what the round is waiting for, and Rounds only lists it once it's over" {
  play(() => {
    // Chance picks the giver, who then takes the name Cy.
    party = started(["Ann", "Bo", "Di", "Ed"])
    party.rename(party.name_of(:giver), "Cy")
    tab = party.tab_of(:audience)
    expect instructions([tab]) == ["You're watching. Cy is thinking of a clue."]
    party.give_clue()
    expect instructions([tab]) == ["You're watching. The lists turn over once both are locked."]

    tab.click("Rounds")
    expect tab.texts(css(".empty, .history > *"))
      == ["Each round will be kept here, once it's over."]
    party.host().send(Server.rounds.call_off(party.id, 1))
    wait(2s)
    expect tab.texts(css(".empty, .history > *")) == ["Round 1 was called off."]
  })
}

test "each score has its own verdict" {
  play(() => {
    party = stocked(["Ann", "Bo", "Cy"], 20)
    tab = party.open("Bo")
    verdicts: List<List<Text>> = [
      ["4 points", "Perfectly in sync!"],
      ["3 points", "Nearly in rhythm"],
      ["2 points", "A little wobbly"],
      ["1 point", "All elbows"],
      ["0 points", "Completely tangled"],
    ]
    for at, verdict in verdicts {
      party.deal()
      party.play_out(head_rank: 1, belly_rank: at + 1)
      wait(2s)
      expect tab.texts(css(".points, .verdict h2")) == verdict
    }
  })
}

test "the reveal names the giver and each list's guesser" {
  play(() => {
    party = host_watches()
    party.play_out(2, 2)
    tab = party.open("Ann")
    expect tab.is_visible("{party.name_of(:giver)}'s clue")
    expect tab.texts(css(".panel header p")) == [party.name_of(:head), party.name_of(:belly)]
    expect tab.texts(css(".sum")) == ["Both targets came 2nd: 5 − 2 = 3"]
  })
}

test "a host who is watching sees neither list, but can call the round off" {
  play(() => {
    tab = host_watches().open("Ann")
    expect tab.count(css(".word")) == 0
    tab.click("Call off this round")
    tab.click("Call it off")
    expect tab.is_visible("Round 1 was called off")
  })
}

fn host_watches() -> Party {
  party = gather(["Ann", "Bo", "Cy", "Di"])
  party.host().send(Server.players.set_sitting_out(party.id, party.id_of("Ann"), true))
  _ = party.host().send(Server.pool.add_pack(party.id, :kitchen))
  party.deal()
  party
}

test "the lobby doesn't count someone who is sitting out" {
  play(() => {
    party = gather(["Ann", "Bo", "Cy"])
    party.host().send(Server.players.set_sitting_out(party.id, party.id_of("Cy"), true))
    tab = party.open("Bo")
    expect tab.is_visible("Invite 1 more player") and tab.is_visible("Sitting out")
  })
}

fn fits(tab: BrowserTab) -> Bool { not tab.overflows_horizontally(css("html")) }

test "each screen fits a phone, with the widest names and words that there can be" {
  set_time_limit(3m)  // It needs a real browser.
  play(() => {
    party = gather(["W".repeat(24), "M".repeat(24), "Q".repeat(24)])
    (host, guest) = (party.open(party.names[0]), party.open(party.names[1]))
    outsider = account.joined("Di").open_tab("/join/{party.code}")
    for tab in [host, guest, outsider] { tab.resize(360, 800) }
    expect fits(guest) and fits(outsider)

    typed = List.filled_by(20, i => "{"W".repeat(22)}{i}").join(" ")
    _ = party.host().send(Server.pool.add(party.id, typed))
    party.deal()
    party.give_clue("M".repeat(24), "W".repeat(200))
    wait(2s)
    expect fits(host) and fits(guest)
    host.click("Words")
    expect fits(host)

    party.lock(:head, 1)
    party.lock(:belly, 1)
    wait(2s)
    expect fits(guest)
    party.host().send(Server.endings.finish(party.id))
    party.clients[2].send(Server.players.leave(party.id))
    wait(2s)
    for link in ["Rounds", "Scores", "Players", "Play", "Pat and Rub"] {
      guest.click(link)
      expect fits(guest)
    }
  })
}
