// One round in full, at whatever stage it has reached.
import ../../src/game_view { GameView }
import ./board { Board }
import ./lobby { DealButtons }
import ./reveal { Reveal, Verdict }

pub view RoundView(game: GameView, number: Int, can_lock: Bool = true) {
  round = game.rounds[number - 1]

  // The next deal can follow a single round at once, but has to wait for the rest of a lap.
  is_single = round.lap_start is none

  match round.stage {
    :awaiting_clue | :ranking => {
      <Board key={number} game={game} number={number} round={round} can_lock={can_lock}/>
    }
    :scored => {
      <Verdict number={number} round={round}>
        if is_single { <DealButtons game={game}/> }
      </Verdict>
      <Reveal game={game} round={round}/>
    }
    :called_off if is_single => {
      <section class="card stack centered">
        <h2>"Round {number} was called off"</h2>
        <DealButtons game={game}/>
      </section>
    }
    :called_off => <h2 class="card centered">"Round {number} was called off"</h2>
  }
}
