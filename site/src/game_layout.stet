// Goes around a game's screens.
import router
import ../../src/game_view
import ./layout { Shell }

pub view GameLayout(id: Text, children: view()) at "/games/{id}" in Shell {
  live game = await Server.game_view.show(id)
  live section = router.segments().get(2) else ""

  <title>{@game.name}</title>
  <header>
    <hgroup>
      <h1>{@game.name}</h1>
      <p>"Hosted by {if @game.is_host { "you" } else { @game.host_name }}"</p>
    </hgroup>
    <nav aria-label="This game">
      <a href="/games/{id}" aria-current={if @section == "" { "page" }}>
        "Play"
      </a>
      if @game.is_host {
        <a href="/games/{id}/words" aria-current={if @section == "words" { "page" }}>
          "Words"
        </a>
      }
    </nav>
  </header>
  children()
}
