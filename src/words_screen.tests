// The Words screen, as the host sees it.
import test_tabs { BrowserTab, css }
import server/scenarios { wait }
import ./endings
import ./helpers { after_a_lap, gather, Party, stocked, words_in }
import ./main { play }
import ./players
import ./pool
import ./rounds

with scenarios, test_tabs

fn open_words(party: Party) -> BrowserTab { party.host().open_tab("/games/{party.id}/words") }

fn pool_words(tab: BrowserTab) -> List<Text> { tab.texts(css(".pool span")) }

fn used_words(tab: BrowserTab) -> List<Text> { tab.texts(css(".pool li:has(.count) span")) }

fn counts(tab: BrowserTab) -> List<Text> { tab.texts(css(".pool .count")) }

fn lap_needs(tab: BrowserTab) -> List<Text> { tab.texts(css(".lap-needs")) }

fn ones(size: Int) -> List<Text> { List.filled(size, "1") }

// ## Adding words

test "the host adds words, repeats are left out, and one can be removed" {
  play(() => {
    party = gather(["Ann"])
    tab = party.host().open_tab("/games/{party.id}")
    tab.click("Words")
    tab.type("Words to add", "café, owl\nOwl  yo-yo; CAFE")
    tab.click("Add to the pool")
    expect tab.is_visible("Added 3 words. Left out 2 repeats.")
    expect tab.texts(css(".pool span")) == ["yo-yo", "owl", "café"]
    tab.click("Remove owl")
    expect tab.texts(css(".pool span")) == ["yo-yo", "café"]
    expect tab.is_visible("Add 18 more to play")

    tab.click("In the kitchen")
    expect tab.is_visible("42 words in the pool") and tab.is_visible("Back to the game")
  })
}

test "a mistake is named, and what was typed stays" {
  play(() => {
    party = gather(["Ann"])
    tab = open_words(party)
    tab.type("Words to add", "owl what?")
    tab.click("Add to the pool")
    expect tab.is_visible("“what?” isn't a word of up to 24 letters, so nothing was added.")
    expect tab.value("Words to add") == "owl what?" and tab.is_visible("0 words in the pool")
  })
}

// ## Counting them

test "the counts keep up with the game, and a rematch starts from none" {
  play(() => {
    party = stocked(["Ann", "Bo", "Cy"], 40)
    tab = open_words(party)
    order = pool_words(tab)
    expect counts(tab).is_empty() and tab.is_visible("40 of 40 unused")
    expect not tab.is_visible("Remove the used words")

    party.deal()
    party.play_out(1, 2)
    wait(2s)
    expect used_words(tab).sorted() == party.revealed_words(round: 1).sorted()
      and counts(tab) == ones(10)
    expect tab.is_visible("30 of 40 unused") and tab.is_visible("Remove the used words")

    party.deal()
    party.play_out(5, 5)
    wait(2s)
    expect counts(tab) == ones(20) and tab.is_visible("20 of 40 unused")
    expect pool_words(tab) == order

    party.host().send(Server.endings.finish(party.id))
    tab.visit("/games/{party.host().send(Server.endings.rematch(party.id))}/words")
    expect counts(tab).is_empty() and tab.is_visible("40 of 40 unused")
  })
}

test "a word that comes back shows how many rounds have listed it" {
  play(() => {
    party = stocked(["Ann", "Bo", "Cy"], 20)
    for _ in 0..3 {
      party.deal()
      party.play_out(1, 1)
    }

    tab = open_words(party)
    history = party.rounds_of("Ann").flat_map(words_in)
    expect used_words(tab) == pool_words(tab).filter(word => history.has(word))
    expect counts(tab) == used_words(tab).map(word => "{history.count(past => past == word)}")
    expect counts(tab).sum(count => count.to_int() else never) == 30
  })
}

test "a word that's removed and added again keeps its count, however it's spelled" {
  play(() => {
    // Chance picks the lists, so each word is a café.
    party = gather(["Ann", "Bo", "Cy"])
    _ = party.host().send(Server.pool.add(party.id, List.filled_by(20, i => "{i}café").join(" ")))
    party.deal()
    party.play_out(1, 1)
    word = party.revealed_words(round: 1)[0]
    (same, longer) = (word.replace("café", "CAFE"), word.replace("café", "cafes"))

    tab = open_words(party)
    tab.click("Remove {word}")
    tab.type("Words to add", "{same} {longer}")
    tab.click("Add to the pool")
    expect pool_words(tab)[..2] == [longer, same] and used_words(tab)[0] == same
    expect counts(tab) == ones(10) and tab.is_visible("11 of 21 unused")
  })
}

test "a lap's rounds count as each is scored, and never if they're called off" {
  play(() => {
    party = stocked(["Ann", "Bo", "Cy", "Di"], 60)
    tab = open_words(party)
    party.deal_lap()
    wait(2s)
    expect counts(tab).is_empty() and tab.is_visible("60 of 60 unused")
    expect not tab.is_visible("Remove the used words")

    party.play_out(1, 1, round: 3)
    wait(2s)
    expect used_words(tab).sorted() == party.revealed_words(round: 3).sorted()

    party.host().send(Server.rounds.call_off_lap(party.id, 1))
    wait(2s)
    expect counts(tab) == ones(10) and tab.is_visible("50 of 60 unused")
  })
}

test "the words that a lap needs go by who is ready, once there are three" {
  play(() => {
    party = stocked(["Ann", "Bo", "Cy", "Di"], 39)
    tab = open_words(party)
    expect lap_needs(tab) == ["A lap needs 11 more words."]

    party.host().send(Server.players.set_sitting_out(party.id, party.id_of("Di"), true))
    wait(2s)
    expect lap_needs(tab) == ["A lap needs 1 more word."]
    tab.type("Words to add", "owl")
    tab.click("Add to the pool")
    expect lap_needs(tab).is_empty()

    pair = open_words(stocked(["Ed", "Flo"], 1))
    expect lap_needs(pair).is_empty() and pair.is_visible("Add 19 more to play")
  })
}

// ## Removing the used ones

test "the host removes a lap's words, after being asked, and the game is as it was" {
  play(() => {
    party = after_a_lap()
    (tab, before) = (open_words(party), party.seen_by(party.host()))
    (order, used) = (pool_words(tab), used_words(tab))
    expect counts(tab) == ones(40) and tab.is_visible("20 of 60 unused")
    expect lap_needs(tab).is_empty()

    tab.click("Remove the used words")
    expect tab.is_visible("Remove 40 used words?")
    tab.click("Cancel")
    expect pool_words(tab) == order and party.seen_by(party.host()) == before

    tab.click("Remove the used words")
    tab.click("Remove")
    expect pool_words(tab) == order.filter(word => not used.has(word))
    expect counts(tab).is_empty() and tab.is_visible("20 of 20 unused")
    expect not tab.is_visible("Remove the used words")
    expect lap_needs(tab) == ["A lap needs 30 more words."]

    after = party.seen_by(party.host())
    expect after.rounds == before.rounds and after.standings == before.standings
    expect after.score == before.score and after.score.points == 10
    tab.click("Back to the game")
    expect tab.is_enabled("Deal round 5") and tab.is_disabled("Deal a lap")
  })
}

test "a word that two rounds have listed isn't unused, and goes with the other used ones" {
  play(() => {
    party = stocked(["Ann", "Bo", "Cy"], 20)
    for _ in 0..3 {
      party.deal()
      party.play_out(1, 1)
    }

    tab = open_words(party)
    history = party.rounds_of("Ann").flat_map(words_in)
    unused = pool_words(tab).filter(word => not history.has(word))
    expect counts(tab).any(count => count != "1")
    expect tab.is_visible("{unused.size} of 20 unused")

    tab.click("Remove the used words")
    expect tab.is_visible("Remove {20 - unused.size} used words?")
    tab.click("Remove")
    expect pool_words(tab) == unused
  })
}

test "removing the used words may leave too few to deal" {
  play(() => {
    party = stocked(["Ann", "Bo", "Cy"], 25)
    party.deal()
    party.play_out(1, 1)
    tab = open_words(party)
    tab.click("Remove the used words")
    tab.click("Remove")
    expect tab.is_visible("15 of 15 unused") and tab.is_visible("Add 5 more to play")
    for word in ["ant", "bell", "cloud", "door", "egg"] {
      expect party.deal() fails e and e.message == "The pool needs at least 20 words."
      _ = party.host().send(Server.pool.add(party.id, word))
    }

    expect party.deal() succeeds
  })
}

test "a round that's scored while the host is being asked doesn't take more words than they were told" {
  play(() => {
    party = stocked(["Ann", "Bo", "Cy"], 40)
    party.deal_lap()
    party.play_out(1, 1, round: 1)
    tab = open_words(party)
    tab.click("Remove the used words")
    party.play_out(1, 1, round: 2)
    wait(2s)
    expect tab.is_visible("Remove 10 used words?")
    tab.click("Remove")
    expect tab.screen().contains("The used words have changed, so nothing was removed.")
    expect tab.is_visible("20 of 40 unused")

    tab.click("Remove the used words")
    expect tab.is_visible("Remove 20 used words?")
    tab.click("Remove")
    expect tab.is_visible("20 of 20 unused")

    // The round that was still in play goes on, and its words were kept.
    party.play_out(1, 1, round: 3)
    wait(2s)
    expect used_words(tab).sorted() == party.revealed_words(round: 3).sorted()
  })
}
