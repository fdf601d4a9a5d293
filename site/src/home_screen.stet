// The first screen, where someone hosts a game.
import ../../src/account
import ../../src/games
import ./layout { Field, Layout }

view HomeScreen() at "/" in Layout {
  live name = await Server.account.my_name()

  <header>
    <h1>"Hello, {@name}"</h1>
    <button on.click={Server.sign_out("/")}>"Sign out"</button>
  </header>
  <form on.submit={_ = await Server.games.host(form)}>
    <Field label="Name of the game" name="name" required/>
    <button class="primary">"Host a game"</button>
  </form>
}
