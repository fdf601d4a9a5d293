// Who is in a game, and the buttons for sitting out, leaving and removing someone.
import icons { Icon }
import router
import widgets/dialog
import ../../src/game_view { GameView, SeatView }
import ../../src/players
import ./finale { DeleteButton }
import ./game_layout { GameLayout }
import ./invite_card { InviteCard }
import ./labels { PlayerAvatar }

view PlayersScreen(id: Text) at "/games/{id}/players" in GameLayout {
  live game = await Server.game_view.show(id)

  <div class="with-aside">
    <section class="card stack">
      <h2>{@game.seats.size.with_noun("player", "players")}</h2>
      <ul class="list seats" tabindex="-1">
        for seat in @game.seats { <SeatRow game={@game} seat={seat}/> }
      </ul>
      <p class="muted">"Someone who sits out can still watch, but isn't dealt into new rounds."</p>
    </section>
    <aside class="stack">
      if not @game.is_finished { <InviteCard code={@game.code}/> }
      if @game.is_host { <DeleteButton game={@game}/> }
    </aside>
  </div>
}

view SeatRow(game: GameView, seat: SeatView) {
  <li>
    <PlayerAvatar label={seat.name}/>
    <div>
      <b>{seat.name}</b>
      <small>{describe(seat)}</small>
    </div>
    if (seat.is_you or game.is_host) and not game.is_finished {
      verb = if seat.is_sitting_out { "Deal in" } else { "Sit out" }
      <button
        aria-label="{verb}: {seat.name}"
        on.click={await Server.players.set_sitting_out(game.id, seat.id, not seat.is_sitting_out)}
      >
        {verb}
      </button>
    }
    if seat.is_you and not seat.is_host {
      <LeaveButton id={game.id}/>
    } else if game.is_host and not seat.is_host {
      <RemoveButton id={game.id} seat={seat}/>
    }
  </li>
}

fn describe(seat: SeatView) -> Text {
  state = if seat.is_sitting_out { "Sitting out" } else { "Playing" }
  if seat.is_host { "{state}, and hosting" } else { state }
}

view LeaveButton(id: Str) {
  <button
    class="ghost"
    on.click={
      detail = "Any round that you're playing is called off."
      if await dialog.confirm(
        "Leave this game?",
        detail,
        accept: "Leave it",
        is_destructive: true,
      ) {
        await Server.players.leave(id)
        router.push("/")
      }
    }
  >
    "Leave"
  </button>
}

view RemoveButton(id: Str, seat: SeatView) {
  <button
    class="ghost"
    aria-label="Remove {seat.name}"
    on.click={
      detail =
        "Any round that they're playing is called off, and the game gets a new invitation code."
      if await dialog.confirm(
        "Remove {seat.name}?",
        detail,
        accept: "Remove them",
        is_destructive: true,
      ) {
        await Server.players.remove(id, seat.id)
      }
    }
  >
    <Icon name={icons.user_minus}/>
    <span class="wide-only">"Remove"</span>
  </button>
}
