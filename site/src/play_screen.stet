// The screen that a game is played on.
import avatar { Avatar }
import ../../src/game_view { GameView }
import ./board { Board }
import ./game_layout { GameLayout }
import ./invite_card { InviteCard }
import ./lobby { DealButton, Lobby }

view PlayScreen(id: Text) at "/games/{id}" in GameLayout {
  live game = await Server.game_view.show(id)

  <div class="with-aside">
    <div class="stack"><LatestRound game={@game}/></div>
    <aside class="stack">
      <Roster game={@game}/>
      <InviteCard code={@game.code}/>
    </aside>
  </div>
}

view LatestRound(game: GameView) {
  live number = game.rounds.size

  match game.rounds.last() {
    none => <Lobby game={game}/>
    some(round) if round.stage is :called_off => <section class="card stack centered">
      <h2>"Round {@number} was called off"</h2>
      <DealButton game={game}/>
    </section>
    some(round) => <Board key={@number} game={game} number={@number} round={round}/>
  }
}

view Roster(game: GameView) {
  <section class="card stack">
    <h2 class="eyebrow">"Players"</h2>
    <ul class="list roster">
      for seat in game.seats {
        <li>
          <Avatar name={seat.name}/>
          <div>{seat.name}</div>
        </li>
      }
    </ul>
  </section>
}
