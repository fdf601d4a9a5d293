// Where the host fills the pool.
import calls { Seen }
import icons { Icon }
import widgets/dialog
import widgets/toasts
import ../../share/limits { min_lap_pool, min_players, min_pool }
import ../../src/game_view
import ../../src/pool { Added, Counted }
import ../../src/word_packs { Pack }
import ./game_layout { GameLayout }

view WordsScreen(id: Text) at "/games/{id}/words" in GameLayout {
  live listed = await Server.pool.list(id)
  live game = await Server.game_view.show(id)
  live ready_count = @game.seats.count(seat => not seat.is_sitting_out)

  <div class="with-aside">
    <div class="stack">
      <AddWordsForm id={id}/>
      <PoolCard id={id} listed={@listed} ready_count={@ready_count}/>
    </div>
    <aside class="card stack">
      <h2>"Short of ideas?"</h2>
      <p class="muted">"Each pack adds 40 words. They mix well with your own."</p>
      for pack in Pack.all key pack {
        <button on.click={announce(await Server.pool.add_pack(id, pack))}>
          <Icon name={icons.plus}/>
          {pack_title(pack)}
        </button>
      }
    </aside>
  </div>
}

table pack_title(pack: Pack) -> Str {
  :everyday  => "Everyday things"
  :kitchen   => "In the kitchen"
  :outdoors  => "The great outdoors"
  :adventure => "Tall tales"
}

view AddWordsForm(id: Str) {
  <form
    class="card"
    key={id}
    on.submit={
      announce(await Server.pool.add(id, form))
      form.reset()
    }
  >
    <label>
      "Words to add"
      <textarea
        name="typed"
        rows="3"
        placeholder="lighthouse, karaoke, grandma"
        required
      ></textarea>
    </label>
    <p class="muted">"Put spaces, commas or new lines between them. In-jokes make good rounds."</p>
    <button class="primary">"Add to the pool"</button>
  </form>
}

view PoolCard(id: Str, listed: [Counted], ready_count: Int) {
  live missing_for_lap = min_lap_pool(ready_count) - listed.size

  <section class="card stack">
    <div class="row">
      <h2>"{listed.size.with_noun("word", "words")} in the pool"</h2>
      if listed.size < min_pool {
        <span class="badge warning end">"Add {min_pool - listed.size} more to play"</span>
      } else {
        <a class="end" href="/games/{id}">"Back to the game"</a>
      }
    </div>
    <p class="muted">
      "Only you can see these. The more there are, the less often they come back."
    </p>
    if ready_count >= min_players and @missing_for_lap > 0 {
      <p class="alert lap-needs">
        "A lap needs {@missing_for_lap.with_noun("more word", "more words")}."
      </p>
    }
    if not listed.is_empty() { <UsedWords id={id} listed={listed}/> }
    <ul class="pool" tabindex="-1">
      for entry in listed {
        <li>
          <span>{entry.word}</span>
          if entry.count > 0 {
            <b class="count" title="Used in {entry.count.with_noun("round", "rounds")}">
              "{entry.count}"
            </b>
          }
          <button
            class="ghost icon small"
            aria-label="Remove {entry.word}"
            on.click={await Server.pool.remove(id, entry.word)}
          >
            <Icon name={icons.x}/>
          </button>
        </li>
      }
    </ul>
  </section>
}

view UsedWords(id: Str, listed: [Counted]) {
  live used = listed.filter(entry => entry.count > 0).map(entry => entry.word)

  // A round may be scored while the question is open, so this sends the words that it was about.
  fn remove_used() {
    // allow(unchecked-edit): the counts keep changing as they watch, and the question gives the number.
    shown = Seen.of(@used)
    question = "Remove {shown.value.size.with_noun("used word", "used words")}?"
    detail = "The unused words stay, and no round or score changes."
    if await dialog.confirm(question, detail, accept: "Remove", is_destructive: true) {
      await Server.pool.remove_used(id, shown)
    }
  }

  <div class="row">
    <div>
      <b>"{listed.size - @used.size} of {listed.size} unused"</b>
      <p class="muted">"A number is how many scored rounds have used that word."</p>
    </div>
    if not @used.is_empty() {
      <button class="end" on.click={await remove_used()}>"Remove the used words"</button>
    }
  </div>
}

fn announce(added: Added) {
  var text = "Added {added.new_count.with_noun("word", "words")}."
  if added.repeat_count > 0 {
    text.add(" Left out {added.repeat_count.with_noun("repeat", "repeats")}.")
  }

  toasts.show(text, kind: :success)
}
