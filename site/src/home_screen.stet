// The first screen has someone's games, and the ways into a new one.
import icons { Icon }
import locale
import router
import ../../src/games { ListedGame }
import ../../src/players
import ./layout { Field, Shell }
import ./mascot { Mascot }

view HomeScreen() at "/" in Shell {
  live my_games = await Server.games.mine()

  <title>"Your games · Pat and Rub"</title>
  <h1>"Your games"</h1>
  <div class="with-aside">
    if @my_games.is_empty() {
      <div class="card stack centered">
        <Mascot class="mascot" is_moving/>
        <h2>"One word, two friends, two different answers"</h2>
        <p class="muted">"Host a game for three or more, or join one with a friend's code."</p>
        <a href="/how-to-play">"See how a round goes"</a>
      </div>
    } else {
      <ul class="games">
        for game in @my_games { <GameCard game={game}/> }
      </ul>
    }
    <aside class="stack">
      <HostForm/>
      <CodeForm/>
    </aside>
  </div>
}

view GameCard(game: ListedGame) {
  <li>
    <a class="card" href="/games/{game.id}">
      <div>
        <h2>{game.name}</h2>
        <p class="muted">{locale.list(game.player_names)}</p>
      </div>
      match game.progress {
        :gathering => <span class="badge">"Warming up"</span>
        :playing(round) => <span class="badge success">"Round {round}"</span>
        :your_turn => <span class="badge your-turn">"Your turn"</span>
        :finished => <span class="badge">"Finished"</span>
      }
      <Icon name={icons.chevron_right}/>
    </a>
  </li>
}

view HostForm() {
  <form
    class="card"
    on.submit={
      id = await Server.games.host(form)
      router.push("/games/{id}")
    }
  >
    <h2>"Host a game"</h2>
    <Field
      label="Name of the game"
      name="name"
      placeholder="Friday night"
      autocomplete="off"
      required
    />
    <button class="primary">"Start hosting"</button>
  </form>
}

view CodeForm() {
  <form
    class="card"
    on.submit={
      id = await Server.players.join(form)
      router.push("/games/{id}")
    }
  >
    <h2>"Join a game"</h2>
    <Field
      label="Invitation code"
      name="code"
      placeholder="K7QM-2X9D-4HTP"
      autocomplete="off"
      autocapitalize="characters"
      spellcheck="false"
      required
    />
    <button>"Join"</button>
  </form>
}
