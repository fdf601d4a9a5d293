// Goes around a game's screens.
import router
import tab
import ../../src/game_view
import ./layout { Shell }

pub view GameLayout(id: Text, children: view()) at "/games/{id}" in Shell {
  live game = await Server.game_view.show(id)

  // A hidden tab isn't sent changes, but its title should still say when it's their turn.
  task check_while_hidden {
    run while not tab.visible and not @game.is_finished

    loop {
      await sleep(15s)
      Server.refresh()
    }
  }

  <title>"{if @game.is_your_turn { "Your turn! " } else { "" }}{@game.name}"</title>
  <header>
    <hgroup>
      <h1>{@game.name}</h1>
      <p>"Hosted by {if @game.is_host { "you" } else { @game.host_name }}"</p>
    </hgroup>
    <nav aria-label="This game">
      <a href="/games/{id}" aria-current={if router.segments().size == 2 { "page" }}>
        "Play"
        if @game.is_your_turn { <span class="dot" aria-hidden="true"></span> }
      </a>
      <SectionLink id={id} section="rounds" label="Rounds"/>
      <SectionLink id={id} section="scores" label="Scores"/>
      <SectionLink id={id} section="players" label="Players"/>
      if @game.is_host { <SectionLink id={id} section="words" label="Words"/> }
    </nav>
  </header>
  children()
}

view SectionLink(id: Str, section: Str, label: Str) {
  live is_open = router.segments().get(2) == section

  <a href="/games/{id}/{section}" aria-current={if @is_open { "page" }}>
    {label}
  </a>
}
