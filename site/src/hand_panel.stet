// One of a round's two lists, drawn with as much as the server has sent of it.
import icons { Icon }
import ../../share/round_state { SeenHand }

pub table Side | title: Str {
  head         | "Head list"
  belly        | "Belly list"
}

// The colored card around a list. `status` says how far its guesser has got.
pub view Panel(side: Side, guesser: Str, status: Str, is_mine: Bool = false, children: view()) {
  <section class="panel {side.name}" class.mine={is_mine} aria-label={side.title}>
    <header>
      <Icon name={if side is :head { icons.hand } else { icons.shell }}/>
      <div>
        <h3>{side.title}</h3>
        <p>{guesser}</p>
      </div>
      if not status.is_empty() {
        <span class="progress">{status}</span>
      }
    </header>
    children()
  </section>
}

pub view WordList(hand: SeenHand) {
  if (hand.ranking else hand.words) is some(listed) {
    <ol class="tiles">
      for index, word in listed key word {
        <li class.target={hand.target == word}>
          <Tile word={word} rank={if hand.ranking is not none { some(index + 1) } else { none }}/>
          if hand.target == word {
            <Icon name={icons.target} role="img" aria-label="The target"/>
          }
        </li>
      }
    </ol>
  } else {
    <div class="face-down">
      <Icon name={icons.eye_off}/>
      <p>"Hidden from you"</p>
    </div>
  }
}

pub view Tile(word: Str, rank: Int?) {
  if rank is some(number) {
    <span class="rank">"{number}"</span>
  }
  <span class="word">{word}</span>
}
