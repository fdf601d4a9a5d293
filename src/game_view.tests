// A round through the page, as each person sees it.
import test_tabs { BrowserTab, css }
import server/scenarios { becomes_true, wait }
import ./helpers { gather, started }
import ./main { play }
import ./players
import ./pool

with scenarios, test_tabs

fn words_on(tab: BrowserTab, side: Str) -> List<Text> { tab.texts(css(".{side} .word")) }

test "the lobby says what's missing, and then the host deals" {
  play(() => {
    party = gather(["Ann", "Bo"])
    (ann, bo) =
      (party.host().open_tab("/games/{party.id}"), party.client("Bo").open_tab("/games/{party.id}"))
    expect ann.texts(css(".steps li")) == ["Invite 1 more player", "Add 20 words to the pool"]
    expect bo.is_visible("Ann is choosing the words") and not ann.is_visible("Deal round 1")

    _ = account.joined("Cy").send(Server.players.join(party.code))
    _ = party.host().send(Server.pool.add_pack(party.id, :kitchen))
    wait(2s)
    expect bo.texts(css(".steps li")) == ["There are enough players", "The pool has 40 words"]
    expect bo.is_visible("The host deals the first round.")
    ann.click("Deal round 1")
    expect becomes_true(2s, () => bo.count(css(".panel")) == 2)
  })
}

test "the giver sees both lists and their targets, a guesser one list, and the audience none" {
  play(() => {
    party = started()
    (head, belly, giver) = (party.answer(:head), party.answer(:belly), party.tab_of(:giver))
    expect words_on(giver, "head") == head.words and words_on(giver, "belly") == belly.words
    expect giver.texts(css(".target .word")) == [head.target, belly.target]
    (pat, rub) = (party.name_of(:head), party.name_of(:belly))
    expect giver.texts(css(".panel header p")) == [pat, rub]
    expect giver.has_text(
      css(".brief"),
      "Steer {pat} to {head.target} and {rub} to {belly.target},",
    )

    guesser = party.tab_of(:belly)
    expect words_on(guesser, "head").is_empty() and words_on(guesser, "belly") == belly.words
    expect guesser.count(css(".target")) == 0 and not guesser.is_visible("Give the clue")
    expect party.tab_of(:audience).count(css(".word")) == 0
  })
}

test "the giver is told why a clue is refused, and the others see the one that isn't" {
  play(() => {
    party = started()
    (giver, guesser, listed) =
      (party.tab_of(:giver), party.tab_of(:head), party.answer(:belly).words[4])
    giver.type("Your clue", listed.upper_ascii())
    giver.click("Give the clue")
    expect giver.is_visible("“{listed}” is on a list, so it can't be your clue.")
    giver.type("Your clue", "two words")
    giver.click("Give the clue")
    expect giver.has_text(css("form"), "A clue is one word of up to 24 letters")

    giver.type("Your clue", " crater ")
    giver.type("Your thinking, for the reveal (optional)", "Both have holes.")
    giver.click("Give the clue")
    expect becomes_true(2s, () => guesser.texts(css(".clue strong")) == ["crater"])
    expect guesser.is_visible("{party.name_of(:giver)}'s clue")
    expect not guesser.received_text().contains("Both have holes")
  })
}

test "a guesser calls a round off after being asked, and can deal the next" {
  play(() => {
    tab = started().tab_of(:head)
    tab.click("Call off this round")
    tab.click("Call it off")
    expect tab.is_visible("Round 1 was called off")
    tab.click("Deal round 2")
    expect tab.is_visible("Round 2")
  })
}
