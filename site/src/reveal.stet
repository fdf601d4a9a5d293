// A round that has been scored, with both lists turned over.
import ../../share/round_state { SeenHand, Sight }
import ../../src/game_view { GameView }
import ./board { ClueBanner }
import ./hand_panel { Panel, Side, WordList }
import ./labels { label_in }

// `children` go beside the score.
pub view Verdict(number: Int, round: Sight, children: view()) {
  points = round.points else return
  worse = max(round.head.rank else 0, round.belly.rank else 0)
  subject = if round.head.rank == round.belly.rank { "Both targets" } else { "The worse target" }

  <div class="verdict">
    <p class="points" class.perfect={points == 4}>
      <b>"{points}"</b>
      if points == 1 { "point" } else { "points" }
    </p>
    <hgroup aria-live="polite">
      <p class="eyebrow">"Round {number}"</p>
      <h2>{verdict(points)}</h2>
      <p class="sum">
        "{subject} came {ordinal(worse)}: "
        <b>"5 − {worse} = {points}"</b>
      </p>
    </hgroup>
    children()
  </div>
}

pub view Reveal(game: GameView, round: Sight) {
  <ClueBanner
    giver={label_in(game, round.giver_id)}
    clue={round.clue else ""}
    explanation={round.explanation}
  />
  <div class="hands">
    <RevealedHalf game={game} side={:head} hand={round.head}/>
    <RevealedHalf game={game} side={:belly} hand={round.belly}/>
  </div>
}

view RevealedHalf(game: GameView, side: Side, hand: SeenHand) {
  <Panel
    side={side}
    guesser={label_in(game, hand.guesser_id)}
    status="Target {ordinal(hand.rank else 0)}"
  >
    <WordList hand={hand}/>
  </Panel>
}

table verdict(points: Int) -> Str {
  4    => "Perfectly in sync!"
  3    => "Nearly in rhythm"
  2    => "A little wobbly"
  1    => "All elbows"
  else => "Completely tangled"
}

fn ordinal(rank: Int) -> Text {
  match rank {
    1 => "1st"
    2 => "2nd"
    3 => "3rd"
    else => "{rank}th"
  }
}
