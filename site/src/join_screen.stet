// Where an invitation's link leads. A visitor signs in first, and then comes back here.
import router
import ../../src/players
import ./layout { Shell }
import ./mascot { Mascot }

view JoinScreen(code: Text) at "/join/{code}" in Shell {
  live invitation = await Server.players.invitation(code)

  <title>"Join {@invitation.game_name}"</title>
  <div class="card stack centered reading">
    <Mascot class="mascot" is_moving/>
    <p class="eyebrow">"{@invitation.host_name} invites you to"</p>
    <h1>{@invitation.game_name}</h1>
    <p class="muted">"{@invitation.player_count.with_noun("player", "players")} so far"</p>
    if @invitation.game_id is some(id) {
      <a class="button primary" href="/games/{id}">"You're in. Go to the game"</a>
    } else {
      <button
        class="primary"
        on.click={
          id = await Server.players.join(code)
          router.replace("/games/{id}")
        }
      >
        "Join the game"
      </button>
    }
  </div>
}
