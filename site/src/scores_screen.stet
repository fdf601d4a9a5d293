// How the game is going.
import ../../src/game_view
import ./game_layout { GameLayout }
import ./standings { GroupStats, RoundBars, StandingsTable }

view ScoresScreen(id: Text) at "/games/{id}/scores" in GameLayout {
  live game = await Server.game_view.show(id)

  if @game.score.rounds == 0 {
    <p class="empty">"No round has been scored yet."</p>
  } else {
    <div class="stack">
      <GroupStats score={@game.score}/>
      <StandingsTable game={@game}/>
      <RoundBars rounds={@game.rounds}/>
    </div>
  }
}
