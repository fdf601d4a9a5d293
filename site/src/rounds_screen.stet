// The rounds that are over, newest first, and grouped by lap.
import ../../share/round_state { Sight }
import ../../src/game_view { GameView }
import ./game_layout { GameLayout }
import ./labels { label_in }
import ./reveal { Reveal }

view RoundsScreen(id: Text) at "/games/{id}/rounds" in GameLayout {
  live game = await Server.game_view.show(id)

  if not @game.rounds.any(round => round.is_over()) {
    <p class="empty">"Each round will be kept here, once it's over."</p>
  }
  <div class="stack history">
    for last in reverse 1..=@game.rounds.size {
      if not @game.laps.any(lap => lap.first <= last < lap.last) {
        <PastDeal game={@game} last={last}/>
      }
    }
  </div>
}

// The lap, or the single round, that ends with round `last`.
pub view PastDeal(game: GameView, last: Int) {
  if game.laps.first_where(lap => lap.last == last) is some(lap) {
    over_count = game.rounds[lap.first - 1..last].count(round => round.is_over())
    if over_count == 0 { return }
    <section class="stack past-lap" aria-label="Lap {lap.number}">
      <hgroup>
        <h2>"Lap {lap.number}"</h2>
        <p>
          "Rounds {lap.first} to {last} scored {lap.score.points} of {lap.score.possible}"
          if over_count <= last - lap.first { " so far" }
        </p>
      </hgroup>
      for number in reverse lap.first..=last { <PastRound game={game} number={number}/> }
    </section>
  } else {
    <PastRound game={game} number={last}/>
  }
}

// One line about a round, which opens to show all of it. It's empty for a round that's in play.
pub view PastRound(game: GameView, number: Int) {
  round = game.rounds.get(number - 1) else return

  if round.points is some(points) {
    <details>
      <summary>
        <Headline game={game} number={number} round={round}/>
        <span class="badge" class.success={points == 4}>{points.with_noun("point", "points")}</span>
      </summary>
      <div class="stack"><Reveal game={game} round={round}/></div>
    </details>
  } else if round.stage is :called_off {
    <p class="called-off muted">"Round {number} was called off."</p>
  }
}

view Headline(game: GameView, number: Int, round: Sight) {
  <span class="headline">
    <b>"“{round.clue else ""}” for {round.head.target else ""} and {round.belly.target else ""}"</b>
    <small class="muted">"Round {number}, by {label_in(game, round.giver_id)}"</small>
  </span>
}
