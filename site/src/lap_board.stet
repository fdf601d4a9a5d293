// A lap that's being played: your own three rounds, and then how far each round has got.
import icons { Icon }
import locale
import widgets/dialog
import widgets/tabs
import ../../share/round_state { Role, Sight }
import ../../src/game_view { GameView }
import ../../src/laps { Lap }
import ../../src/rounds
import ./board { CallOffButton }
import ./labels { label_in }
import ./round_view { RoundView }
import ./rounds_screen { PastRound }

// `is_new` is whether it was dealt while Play was open.
pub view LapBoard(game: GameView, lap: Lap, is_new: Bool) {
  live dealt = copy game.rounds[lap.first - 1..lap.last]
  live own = [Role.giver, :head, :belly]
    .filter_map(role => @dealt.find_where(round => round.role == role))
    .map(index => lap.first + index)
  live over_count = @dealt.count(round => round.is_over())

  if @own.is_empty() {
    <h2>"You're watching until the next deal."</h2>
  } else {
    <OwnRounds game={game} own={@own} is_new={is_new}/>
  }
  <section class="stack lap-rounds" aria-label="Lap {lap.number}">
    <h2 class="eyebrow">"Lap {lap.number}: {@over_count} of {@dealt.size} rounds over"</h2>
    for number in lap.first..=lap.last {
      if game.rounds[number - 1].is_over() {
        <PastRound game={game} number={number}/>
      } else {
        <Progress game={game} number={number} round={game.rounds[number - 1]}/>
      }
    }
    if game.is_host { <CallOffLapButton id={game.id} lap={lap}/> }
  </section>
}

// `own` has the numbers of your rounds: the one that you give in, and then those of your lists.
view OwnRounds(game: GameView, own: List<Int>, is_new: Bool) {
  live due = own.filter(number => game.rounds[number - 1].is_your_turn())

  // A new lap starts on the clue, so any list is one that Play moves to.
  var shown = if is_new { own[0] } else { @due.first() else own[0] }

  // The rounds that Play has just moved to, oldest first. They can't be locked yet, since a second
  // tap that was meant for the last list would land on the new one's button.
  var just_shown: List<Int> = []

  action move_to(number: Int) {
    overlap if running

    @shown = number
    @just_shown.push(number)
    await sleep(2s)
    _ = @just_shown.remove(0)
  }

  task follow_tasks {
    restart on @due

    if not @due.has(@shown) and @due.first() is some(next) { move_to(next) }
  }

  <div class="stack own-rounds">
    <tabs.Tabs
      id="own"
      aria-label="Your rounds"
      items={own}
      selected={@shown}
      on.select={@shown = value}
    >
      view label(number) { <TabLabel round={game.rounds[number - 1]}/> }
    </tabs.Tabs>
    <tabs.Panel id="own">
      // The other two are only hidden, so that a half-typed clue is kept.
      for number in own {
        <div class="stack" hidden={number != @shown}>
          <RoundView game={game} number={number} can_lock={not @just_shown.has(number)}/>
        </div>
      }
    </tabs.Panel>
  </div>
}

// Where you've got to in one of your rounds.
table Status | text: Str {
  waiting    | "No clue yet"
  your_turn  | "Your turn"
  done       | "Done"
  called_off | "Called off"
}

fn status(round: Sight) -> Status {
  if round.is_your_turn() { return :your_turn }
  match round.stage {
    :awaiting_clue => :waiting
    :ranking | :scored => :done
    :called_off => :called_off
  }
}

view TabLabel(round: Sight) {
  live now = status(round)

  <span class="tab-label">
    <b>
      match round.role {
        :head => "Head "
        :belly => "Belly "
        else => "Clue "
      }
    </b>
    <small class={@now.name}>
      if @now is :done { <Icon name={icons.check}/> }
      {@now.text}
    </small>
  </span>
}

view Progress(game: GameView, number: Int, round: Sight) {
  live giver = label_in(game, round.giver_id)
  live hands = [copy round.head, copy round.belly]
  live guessers = @hands.map(hand => label_in(game, hand.guesser_id))
  live awaited =
    @hands.filter(hand => not hand.is_locked).map(hand => label_in(game, hand.guesser_id))

  <div class="in-play">
    <div>
      <b>
        if round.clue is some(clue) {
          "Waiting for {locale.list(@awaited)} to rank for “{clue}”"
        } else {
          "Waiting for {@giver}'s clue"
        }
      </b>
      <small class="muted">"Round {number}, by {@giver} for {locale.list(@guessers)}"</small>
    </div>

    // Its trio has this button under the lists.
    if game.is_host and round.role is :audience {
      <CallOffButton id={game.id} number={number} aria-label="Call off round {number}">
        "Call off"
      </CallOffButton>
    }
  </div>
}

view CallOffLapButton(id: Str, lap: Lap) {
  <button
    class="link"
    on.click={
      detail =
        "Scored rounds keep their points. The rest score nothing, and their lists stay hidden."
      if await dialog.confirm(
        "Call off the rest of lap {lap.number}?",
        detail,
        accept: "Call it off",
        decline: "Play on",
      ) {
        await Server.rounds.call_off_lap(id, lap.first)
      }
    }
  >
    "Call off the rest of the lap"
  </button>
}
