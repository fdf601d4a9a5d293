// The players and their points, beside the round.
import avatar { Avatar }
import ../../src/game_view { GameView, SeatView }
import ../../src/sight { Sight }

pub view Roster(game: GameView) {
  <section class="card stack">
    <h2 class="eyebrow">"Players"</h2>
    <ul class="roster">
      for seat in game.seats.sorted_by(seat => -seat.tally.points) {
        <li>
          <Avatar name={seat.name}/>
          <div>
            <b>{seat.name}</b>
            if game.rounds.last() is some(round) { <Part seat={seat} round={round}/> }
            if seat.is_sitting_out { <small class="muted">"Sitting out"</small> }
          </div>
          if game.score.rounds > 0 {
            <span class="total">"{seat.tally.points}"</span>
          }
        </li>
      }
    </ul>
    if game.score.rounds > 0 {
      <p class="together">"Together " <b>"{game.score.points} of {game.score.possible}"</b></p>
    }
  </section>
}

// What this player is doing in the round that's in play.
view Part(seat: SeatView, round: Sight) {
  if round.stage is :scored | :called_off { return }
  if seat.id == round.giver_id {
    <small class="gives">"Giver"</small>
  } else if seat.id == round.head.guesser_id {
    <small class="pats">"Head list"</small>
  } else if seat.id == round.belly.guesser_id {
    <small class="rubs">"Belly list"</small>
  }
}
