// What's shown before the first round, and the buttons that deal a lap or a round.
import icons { Icon }
import ../../share/limits { min_players, min_pool }
import ../../src/game_view { GameView }
import ../../src/rounds
import ./mascot { Mascot }

pub view Lobby(game: GameView) {
  live missing_players = min_players - game.seats.count(seat => not seat.is_sitting_out)
  live missing_words = min_pool - game.pool_size

  <section class="card stack centered">
    <Mascot class="mascot" is_moving/>
    <h2>"Warming up"</h2>
    <ul class="steps">
      <Step is_done={@missing_players <= 0}>
        if @missing_players > 0 {
          "Invite {@missing_players.with_noun("more player", "more players")}"
        } else {
          "There are enough players"
        }
      </Step>
      <Step is_done={@missing_words <= 0}>
        if @missing_words <= 0 {
          "The pool has {game.pool_size} words"
        } else if game.is_host {
          <a href="/games/{game.id}/words">
            "Add {@missing_words.with_noun("word", "words")} to the pool"
          </a>
        } else {
          "{game.host_name} is choosing the words"
        }
      </Step>
    </ul>
    <DealButtons game={game}/>
  </section>
}

view Step(is_done: Bool, children: view()) {
  <li class.done={is_done}>
    <Icon name={if is_done { icons.circle_check } else { icons.circle_dashed }}/>
    <span>children()</span>
  </li>
}

pub view DealButtons(game: GameView) {
  live number = game.rounds.size + 1

  <div class="deals">
    // If one reason rules out both, it's only given once.
    if game.lap_refusal is none or game.lap_refusal != game.deal_refusal {
      <button
        class="big"
        class.primary={game.lap_refusal is none}
        disabled={game.lap_refusal is not none}
        aria-describedby="lap-note"
        on.click={await Server.rounds.deal(game.id, @number, :lap)}
      >
        <Icon name={icons.refresh_cw}/>
        "Deal a lap"
      </button>
      <p id="lap-note" class="muted">{game.lap_refusal else "Everyone plays at once."}</p>
    }
    if game.deal_refusal is some(reason) {
      <p class="muted">{reason}</p>
    } else {
      <button
        class="big"
        class.primary={game.lap_refusal is not none}
        on.click={await Server.rounds.deal(game.id, @number)}
      >
        <Icon name={icons.shuffle}/>
        "Deal round {@number}"
      </button>
    }
  </div>
}
