// The round that's being played, as its giver, a guesser or the audience sees it.
import widgets/dialog
import ../../share/round_state { SeenHand, Sight }
import ../../src/game_view { GameView }
import ../../src/rounds
import ./hand_panel { Panel, Side, WordList }
import ./labels { label_in }
import ./layout { Field }
import ./ranker { Ranker }

pub view Board(game: GameView, number: Int, round: Sight, can_lock: Bool = true) {
  live giver = label_in(game, round.giver_id)

  <section class="stack board" class.giving={round.role is :giver} aria-label="Round {number}">
    <hgroup aria-live="polite">
      <p class="eyebrow">"Round {number}"</p>
      <h2 class="instruction">{instruction(round, @giver)}</h2>
    </hgroup>
    if round.clue is some(clue) {
      <ClueBanner giver={@giver} clue={clue} explanation={round.explanation}/>
    }
    <div class="hands" class.guessing={round.role is :head | :belly}>
      <Half
        game={game}
        number={number}
        round={round}
        side={:head}
        hand={round.head}
        can_lock={can_lock}
      />
      <Half
        game={game}
        number={number}
        round={round}
        side={:belly}
        hand={round.belly}
        can_lock={can_lock}
      />
    </div>
    if round.role is :giver and round.is_your_turn() {
      <ClueForm game={game} number={number} round={round}/>
    }
    if game.is_host or round.role is not :audience {
      <p class="muted call-off">
        "Has someone wandered off? "
        <CallOffButton id={game.id} number={number}>"Call off this round"</CallOffButton>
      </p>
    }
  </section>
}

fn instruction(round: Sight, giver: Str) -> Text {
  match (round.role, round.clue is not none) {
    (:giver, false) => "You're the giver. Find one word for both targets."
    (:giver, true) => "Your clue is out. Keep a straight face."
    (:audience, false) => "You're watching. {giver} is thinking of a clue."
    (:audience, true) => "You're watching. The lists turn over once both are locked."
    (_, false) => "You're guessing. Read your list while {giver} thinks."
    (_, true) if round.is_your_turn() => "Rank your words, best match first."
    else => "You're locked in. Now for the other half."
  }
}

pub view ClueBanner(giver: Str, clue: Str, explanation: Text?) {
  <div class="clue">
    <p>"{giver}'s clue"</p>
    <strong>{clue}</strong>
    if explanation is some(text) and not text.is_blank() {
      <q>{text}</q>
    }
  </div>
}

view Half(game: GameView, number: Int, round: Sight, side: Side, hand: SeenHand, can_lock: Bool) {
  live is_mine = (round.role, side) is (:head, :head) | (:belly, :belly)
  live guesser = if @is_mine { "You" } else { label_in(game, hand.guesser_id) }
  live status = if hand.is_locked {
    "Locked in"
  } else if round.clue is none {
    ""
  } else {
    "Ranking…"
  }

  <Panel side={side} guesser={@guesser} status={@status} is_mine={@is_mine}>
    if @is_mine and round.is_your_turn() and hand.words is some(words) {
      // In a lap, you have two lists to order at once.
      slot = if round.lap_start is none { "ranking" } else { "{side.name} ranking" }
      <Ranker id={game.id} number={number} words={words} slot={slot} can_lock={can_lock}/>
    } else {
      <WordList hand={hand}/>
    }
  </Panel>
}

view ClueForm(game: GameView, number: Int, round: Sight) {
  live (head, belly) =
    (label_in(game, round.head.guesser_id), label_in(game, round.belly.guesser_id))

  <form class="card" key={number} on.submit={await Server.rounds.give_clue(game.id, number, form)}>
    <p class="brief">
      "Steer {@head} to "
      <b class="to-head">{round.head.target else ""}</b>
      " and {@belly} to "
      <b class="to-belly">{round.belly.target else ""}</b>
      ", with a word that's on neither list."
    </p>
    <div class="fields">
      <Field
        label="Your clue"
        name="word"
        class="clue-field"
        autocomplete="off"
        autocapitalize="none"
        required
      />
      <Field label="Why? Shown at the end (optional)" name="explanation" autocomplete="off"/>
      <button class="primary big">"Give the clue"</button>
    </div>
  </form>
}

pub view CallOffButton(id: Str, number: Int, children: view(), ...button) {
  <button
    class="link"
    on.click={
      detail = "It scores nothing, and its lists stay hidden."
      if await dialog.confirm(
        "Call off round {number}?",
        detail,
        accept: "Call it off",
        decline: "Play on",
      ) {
        await Server.rounds.call_off(id, number)
      }
    }
    ...
  >
    children()
  </button>
}
