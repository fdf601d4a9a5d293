// The players and their points, beside the round.
import ../../share/round_state { Sight }
import ../../src/game_view { GameView }
import ./labels { PlayerAvatar }

pub view Roster(game: GameView) {
  <section class="card stack">
    <h2 class="eyebrow">"Players"</h2>
    <ul class="roster">
      for row in game.standings.sorted_by(row => -row.tally.points) {
        <li>
          <PlayerAvatar label={row.name}/>
          <div>
            <b>{row.name}</b>
            if game.rounds.last() is some(round) { <Part id={row.id} round={round}/> }
            if row.has_left { <small class="muted left">"Left"</small> }
            if game.seats.any(seat => seat.id == row.id and seat.is_sitting_out) {
              <small class="muted">"Sitting out"</small>
            }
          </div>
          if game.score.rounds > 0 {
            <span class="total">"{row.tally.points}"</span>
          }
        </li>
      }
    </ul>
    if game.score.rounds > 0 {
      <p class="together">"Together " <b>"{game.score.points} of {game.score.possible}"</b></p>
    }
  </section>
}

// What this player is doing in the single round that's in play. In a lap, they do all three.
view Part(id: Str, round: Sight) {
  if round.lap_start is not none or round.is_over() { return }
  if id == round.giver_id {
    <small class="gives">"Giver"</small>
  } else if id == round.head.guesser_id {
    <small class="pats">"Head list"</small>
  } else if id == round.belly.guesser_id {
    <small class="rubs">"Belly list"</small>
  }
}
