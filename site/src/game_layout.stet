// Goes around a game's screens.
import ../../src/game_view
import ./layout { Shell }

pub view GameLayout(id: Text, children: view()) at "/games/{id}" in Shell {
  live game = await Server.game_view.show(id)

  <title>{@game.name}</title>
  <header>
    <hgroup>
      <h1>{@game.name}</h1>
      <p>"Hosted by {if @game.is_host { "you" } else { @game.host_name }}"</p>
    </hgroup>
  </header>
  children()
}
