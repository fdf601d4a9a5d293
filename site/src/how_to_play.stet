// The rules, with a round to show them. Visitors see these under the form for signing in.
import ../../share/round_state { SeenHand }
import ./board { ClueBanner }
import ./hand_panel { Panel, WordList }
import ./layout { Shell }
import ./mascot { Mascot }
import ./sign_in { linked_code, SignInForm }

pub view Welcome() {
  <main class="flow">
    <div class="hero">
      <div class="stack">
        <Mascot class="mascot" is_moving/>
        <p class="eyebrow">"A clue game for 3 to 12 players"</p>
        <h1>"Pat and Rub"</h1>
        <p class="pitch">
          "One word has to steer two friends to different answers, on lists that they can't show each other."
        </p>
        if linked_code() is not none {
          <p class="alert primary">
            "You've been invited to a game. Sign in or create an account to join it."
          </p>
        }
      </div>
      <SignInForm/>
    </div>
    <h2>"How to play"</h2>
    <Rules/>
  </main>
}

view HowToPlayScreen() at "/how-to-play" in Shell {
  <title>"How to play Pat and Rub"</title>
  <h1>"How to play"</h1>
  <Rules/>
}

view Rules() {
  <div class="rules">
    <ol>
      <li>
        <b>"The host fills a pool of words. "</b>
        "Each round, the app picks a giver and two guessers. One guesser gets the head list, and the other the belly list."
      </li>
      <li>
        <b>"The giver writes a single word. "</b>
        "They see both lists, with a target marked in each. The clue has to serve both, and can't be a word from either list. "
        "Nor can it begin with a listed word or be the start of one, if the shorter of the two has at least three letters or digits. So “moon” rules out “moonlight” and “moo”, whatever their capitals, accents, hyphens or apostrophes. "
        "Other tricks, such as “23” for positions or look-alike letters from another alphabet, are a matter of honor."
      </li>
      <li>
        <b>"Each guesser ranks their five words. "</b>
        "They see only their own list until both rankings are locked. No peeking, and no table talk."
      </li>
      <li>
        <b>"The trio scores as well as its weaker half. "</b>
        "That's five points minus the worse of the two targets' ranks. Here the moon came 1st and the cheese 2nd, so it's 5 − 2 = 3."
      </li>
      <li>
        <b>"Deal a lap, and everyone plays at once. "</b>
        "A lap has one round for each ready player. You give a clue in one, rank the head list in another, and rank the belly list in a third. "
        "Write your clue first, and then rank each list as its clue comes. Each round is revealed and scored once its own two rankings are locked. "
        "A lap needs ten words for each player, and ten more. A game can mix laps and single rounds."
      </li>
    </ol>
    <Example/>
  </div>
}

view Example() {
  <div class="stack example">
    <ClueBanner giver="Ann" clue="craters" explanation={none}/>
    <div class="hands">
      <Panel side={:head} guesser="Bo" status="">
        <WordList hand={example_hand(["moon", "drum", "owl", "kite", "boot"], "moon")}/>
      </Panel>
      <Panel side={:belly} guesser="Cy" status="">
        <WordList hand={example_hand(["volcano", "cheese", "river", "piano", "scarf"], "cheese")}/>
      </Panel>
    </div>
  </div>
}

fn example_hand(ranking: List<Text>, target: Str) -> SeenHand {
  SeenHand { guesser_id: "", is_locked: true, ranking, target }
}
