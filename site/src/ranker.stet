// A guesser's own list, to put in order and lock.
import icons { Icon }
import extra/sortable { Sortable }
import ../../src/rounds
import ./hand_panel { Tile }

// By game id and round number, so that an order outlasts a look at another screen.
var drafts = Map<(Text, Int), List<Text>>()

pub view Ranker(id: Str, number: Int, words: List<Text>) {
  live order = @drafts.get((id, number)) else words

  fn move(dropped: sortable.Move<Text>) {
    dropped.apply(edit @drafts.get_or_insert((id, number), words), word => word)
  }

  // Tapping an arrow is easier than dragging on a small screen.
  fn move_up(word: Str) {
    edit draft = @drafts.get_or_insert((id, number), words)
    if draft.find(word) is some(index) and index > 0 { draft.swap(index - 1, index) }
  }

  <Sortable
    class="tiles"
    label="Your ranking"
    items={@order}
    id={word => word}
    name={word => word}
    on.move={move(value)}
  >
    view row(word) {
      index = @order.find(word) else 0
      <Tile word={word} rank={index + 1}/>
      <button
        class="ghost icon"
        aria-label="Move {word} up"
        disabled={index == 0}
        on.click={move_up(word)}
      >
        <Icon name={icons.arrow_up}/>
      </button>
    }
  </Sortable>
  <button class="primary big" on.click={await Server.rounds.lock(id, number, @order)}>
    <Icon name={icons.lock}/>
    "Lock my ranking"
  </button>
}
