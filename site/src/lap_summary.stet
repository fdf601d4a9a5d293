// A lap that's over: its total, each player's points from it, and its reveals one by one.
import icons { Icon }
import ../../src/game_view { GameView }
import ../../src/laps { Lap }
import ./labels { label_in }
import ./lobby { DealButtons }
import ./reveal { Reveal, Verdict }

pub view LapSummary(game: GameView, lap: Lap) {
  live numbers = List.filled_by(lap.last - lap.first + 1, index => lap.first + index)

  <section class="card stack centered">
    <hgroup aria-live="polite">
      <p class="eyebrow">"Lap {lap.number}"</p>
      <h2>"The lap scored {lap.score.points} of {lap.score.possible}"</h2>
    </hgroup>
    <ul class="shares" aria-label="Points from this lap">
      for share in lap.shares.sorted_by(share => -share.points) {
        <li>
          "{label_in(game, share.id)} "
          if not game.seats.any(seat => seat.id == share.id) {
            <small class="muted">"Left "</small>
          }
          <b>"{share.points}"</b>
        </li>
      }
    </ul>
    <DealButtons game={game}/>
  </section>
  <Reveals
    game={game}
    numbers={@numbers.filter(number => game.rounds[number - 1].stage is :scored)}
  />
}

view Reveals(game: GameView, numbers: List<Int>) {
  var position = 0

  number = numbers.get(@position) else return
  round = game.rounds[number - 1]

  <section class="stack" aria-label="The lap's reveals">
    <div class="stepper">
      <button disabled={@position == 0} on.click={@position -= 1}>
        <Icon name={icons.chevron_left}/>
        "Previous"
      </button>
      <p class="muted">"{@position + 1} of {numbers.size}"</p>
      <button disabled={@position == numbers.size - 1} on.click={@position += 1}>
        "Next"
        <Icon name={icons.chevron_right}/>
      </button>
    </div>
    <Verdict number={number} round={round}></Verdict>
    <Reveal game={game} round={round}/>
  </section>
}
