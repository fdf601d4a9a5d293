// The screen that a game is played on.
import avatar { Avatar }
import ../../src/game_view { GameView }
import ./game_layout { GameLayout }
import ./invite_card { InviteCard }

view PlayScreen(id: Text) at "/games/{id}" in GameLayout {
  live game = await Server.game_view.show(id)

  <div class="with-aside">
    <Roster game={@game}/>
    <aside class="stack"><InviteCard code={@game.code}/></aside>
  </div>
}

view Roster(game: GameView) {
  <section class="card stack">
    <h2 class="eyebrow">"Players"</h2>
    <ul class="list roster">
      for seat in game.seats {
        <li>
          <Avatar name={seat.name}/>
          <div>{seat.name}</div>
        </li>
      }
    </ul>
  </section>
}
