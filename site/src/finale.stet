// How a game ends: the host's buttons for that, and the final results.
import icons { Icon }
import locale
import router
import widgets/dialog
import ../../src/endings
import ../../src/game_view { GameView, Standing }
import ../../src/players
import ./mascot { Mascot }
import ./standings { average, RoundBars }

pub view Finale(game: GameView) {
  <section class="card stack centered">
    <Mascot class="mascot" is_moving/>
    <hgroup>
      <p class="eyebrow">"That's the game"</p>
      <h2>"You scored {game.score.points} of {game.score.possible} together"</h2>
    </hgroup>
    <RematchButton game={game}/>
  </section>
  if game.score.rounds > 0 {
    <div class="awards">
      <Award
        title="Top score"
        reason="Most points"
        winners={leaders(game.standings, row => F64(row.tally.points))}
      >
        <Icon name={icons.trophy}/>
      </Award>
      <Award
        title="Silver tongue"
        reason="Most points per clue"
        winners={leaders(game.standings, row => average(row.tally.clue_points, row.tally.clues))}
      >
        <Icon name={icons.message_circle}/>
      </Award>
      <Award
        title="Mind reader"
        reason="Most bullseyes"
        winners={leaders(game.standings, row => F64(row.tally.bullseyes))}
      >
        <Icon name={icons.target}/>
      </Award>
    </div>
    <RoundBars rounds={game.rounds}/>
  }
}

// A tie shares the award, and nobody gets one for a zero.
fn leaders(rows: [Standing], measure: fn(Standing) -> F64) -> List<Standing> {
  rows.filter(row => measure(row) > 0.0 and rows.all(other => measure(other) <= measure(row)))
}

view Award(title: Str, reason: Str, winners: List<Standing>, children: view()) {
  live gone = winners.filter(row => row.has_left).map(row => row.name)

  <section class="award">
    children()
    <h3 class="eyebrow">{title}</h3>
    <b>
      if winners.is_empty() { "Nobody" } else { {locale.list(winners.map(row => row.name))} }
    </b>
    <small class="muted">{reason}</small>
    if not @gone.is_empty() {
      <small>"{locale.list(@gone)} {if @gone.size == 1 { "has" } else { "have" }} left"</small>
    }
  </section>
}

view RematchButton(game: GameView) {
  if game.rematch_code is some(code) {
    <button
      class="primary big"
      on.click={
        id = await Server.players.join(code)
        router.push("/games/{id}")
      }
    >
      "Go to the rematch"
    </button>
  } else if game.has_rematch {
    <p class="muted">"There's a rematch. To join it, ask {game.host_name} for its code."</p>
  } else if game.is_host {
    <button
      class="primary big"
      on.click={
        id = await Server.endings.rematch(game.id)
        router.push("/games/{id}")
      }
    >
      "Play again with these words"
    </button>
  } else {
    <p class="muted">"If {game.host_name} starts a rematch, you can join it from here."</p>
  }
}

pub view FinishButton(id: Str) {
  <button
    on.click={
      detail = "Everyone sees the final results, and no more rounds can be dealt."
      if await dialog.confirm("Finish the game?", detail, accept: "Finish it") {
        await Server.endings.finish(id)
      }
    }
  >
    <Icon name={icons.flag}/>
    "Finish the game"
  </button>
}

pub view DeleteButton(game: GameView) {
  <button
    class="ghost delete"
    on.click={
      detail = "Its words, rounds and scores go for everyone, and can't be brought back."
      if await dialog.confirm(
        "Delete {game.name}?",
        detail,
        accept: "Delete it",
        is_destructive: true,
      ) {
        await Server.endings.delete(game.id)
        router.push("/")
      }
    }
  >
    <Icon name={icons.trash}/>
    "Delete this game"
  </button>
}
