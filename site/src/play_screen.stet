// The screen that a game is played on.
import ../../src/game_view { GameView }
import ./finale { Finale, FinishButton }
import ./game_layout { GameLayout }
import ./invite_card { InviteCard }
import ./lap_board { LapBoard }
import ./lap_summary { LapSummary }
import ./lobby { Lobby }
import ./roster { Roster }
import ./round_view { RoundView }
import ./rounds_screen { PastDeal }

view PlayScreen(id: Text) at "/games/{id}" in GameLayout {
  live game = await Server.game_view.show(id)
  live is_quiet = @game.rounds.all(round => round.is_over())
  live latest_lap = @game.laps.first_where(lap => lap.last == @game.rounds.size)

  // This never changes, so a lap that starts after it was dealt while Play was open.
  var rounds_on_opening = @game.rounds.size

  // This catches up with each deal, so that a deal scrolls the page once, and opening Play doesn't.
  var rounds_at_last_scroll = @game.rounds.size

  // A new deal starts at the top, even if they had scrolled down to read the last one.
  task show_new_deal {
    restart on @game.rounds.size

    if @rounds_at_last_scroll != @game.rounds.size { Window.scroll("html", 0, 0) }
    @rounds_at_last_scroll = @game.rounds.size
  }

  <div class="with-aside">
    <div class="stack">
      if @game.is_finished {
        <Finale game={@game}/>
      } else if @game.rounds.is_empty() {
        <Lobby game={@game}/>
      } else if @latest_lap is some(lap) and @is_quiet {
        <LapSummary key={lap.number} game={@game} lap={lap}/>
      } else if @latest_lap is some(lap) {
        <LapBoard key={lap.number} game={@game} lap={lap} is_new={lap.first > @rounds_on_opening}/>
      } else {
        <RoundView game={@game} number={@game.rounds.size}/>
      }

      // Someone may have dealt while the others were still reading this.
      if not @is_quiet {
        first = @latest_lap?.first else @game.rounds.size
        <PastDeal key={first} game={@game} last={first - 1}/>
      }
    </div>
    <aside class="stack">
      <Roster game={@game}/>
      if not @game.is_finished {
        <InviteCard code={@game.code}/>
        if @game.is_host and @is_quiet and not @game.rounds.is_empty() {
          <FinishButton id={id}/>
        }
      }
    </aside>
  </div>
}
