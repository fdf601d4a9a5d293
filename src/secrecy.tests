// secrecy.stet names the exports that it proves. `two_worlds` finds them by itself, so these tests
// also cover one that's added later.
import calls
import server/rules
import server/saved_state
import server/scenarios { kill, main_host, Reply, start, TestClient }
import server/two_worlds
import ../share/round_state { Role }
import ./helpers { gather, Party }
import ./main { play }
import ./round { dealt, Hand }
import ./state { database }
import ./words { Word }

with scenarios

// A test can't choose what's dealt, so this saves the first round while the server is stopped.
fn deal_by_hand(party: Party, first: Round) {
  host_id = party.id_of(party.names[0])
  kill()
  main_host().run_function(() => {
    with saved_state.Store = database.open(state.store_options) {
      database.change(rules.no_caller(), (db, tx) => {
        saved_state.act_as(edit tx, host_id)
        db.rounds.insert((party.id, 1), Private(party.id, first))
      })
    }
  })

  start([])
}

// Cy gives the clue, Ann has the head list, and Bo has the belly list. Ann is also the host, so she
// knows the pool.
fn sample_for(party: Party) -> Round {
  Round {
    giver_id: party.id_of("Cy"),
    head: Hand { ..dealt().head, guesser_id: party.id_of("Ann") },
    belly: Hand { ..dealt().belly, guesser_id: party.id_of("Bo") },
  }
}

const spare_words: List<Word> = ["ant", "bell", "cloud", "door", "egg"]

// The round with all that's hidden from this side's guesser changed.
fn with_other_secrets(sample: Round, side: Role) -> Round {
  if side is :head {
    Round { ..sample, head: with_last_target(sample.head), belly: with_spare_words(sample.belly) }
  } else {
    Round { ..sample, head: with_spare_words(sample.head), belly: with_last_target(sample.belly) }
  }
}

fn with_last_target(hand: Hand) -> Hand { Hand { ..hand, target: hand.words[4] } }

fn with_spare_words(hand: Hand) -> Hand { Hand { ..hand, words: spare_words, target: "cloud" } }

// Returns what the giver then sees.
fn planted(party: Party, first: Round) -> Reply {
  deal_by_hand(party, first)
  party.client("Cy").post_call(Server.game_view.show(party.id))
}

// Sends each call that might be answered from the secrets, apart from those that would end the
// round.
fn pry(spy: TestClient, party: Party, guesses: [List<Word>]) {
  for guess in guesses {
    _ = spy.post_call(Server.rounds.lock(party.id, 1, guess.map(word => Text(word))))
    for word in guess {
      _ = spy.post_call(Server.rounds.give_clue(party.id, 1, word))
    }
  }

  _ = spy.post_call(Server.pool.remove_used(party.id, calls.Seen.of(List<Text>())))
  _ = spy.post_call(Server.rounds.deal(party.id, 2))
  _ = spy.post_call(Server.endings.finish(party.id))
  _ = spy.post_call(Server.game_view.show(party.id))
}

type Ending = before_the_clue | one_locked | called_off

test "a guesser can't tell what the other list is, or either target" {
  set_time_limit(5m)
  (side, ending) = (each(Role.head, Role.belly), each(Ending.all))
  two_worlds.run(play, worlds => {
    party = gather(["Ann", "Bo", "Cy"])
    (ann, giver, sample) = (party.host(), party.client("Cy"), sample_for(party))
    guesses = [copy sample.head.words, copy sample.belly.words, copy spare_words]
    _ = ann.send(Server.pool.add(party.id, guesses.map(guess => guess.join(" ")).join(" ")))
    _ = ann.send(Server.pool.add(party.id, "fan gate hat ink jar"))

    spy = party.client(if side is :head { "Ann" } else { "Bo" })
    _ = worlds.secretly_either(
      owner: giver,
      outsiders: [spy],
      () => planted(party, sample),
      () => planted(party, with_other_secrets(sample, side)),
    )

    pry(spy, party, guesses)
    if ending is :before_the_clue { return }

    // One of the guesses is the spy's own list, so this locks it.
    giver.send(Server.rounds.give_clue(party.id, 1, "hint"))
    pry(spy, party, guesses)
    if ending is :one_locked { return }

    // The giver knows both lists, and the round that they deal next mustn't depend on that.
    spy.send(Server.rounds.call_off(party.id, 1))
    giver.send(Server.rounds.deal(party.id, 2))
    pry(spy, party, guesses)
  })
}
