// A guesser's own list, to put in order and lock.
import icons { Icon }
import json { Json }
import storage
import extra/sortable { Sortable }
import ../../src/rounds
import ./hand_panel { Tile }

data Draft { order: List<Text> = [] }
Draft is Json

pub view Ranker(id: Str, number: Int, words: List<Text>, slot: Str) {
  // This outlasts a reload. A game has one draft in each slot, which may be left from an earlier
  // round.
  live draft = storage.slot("{slot} {id}", Draft {})
  live is_current = @draft.value.order.sorted() == words.sorted()
  live order = if @is_current { @draft.value.order } else { words }

  fn move(dropped: sortable.Move<Text>) {
    var moved = copy @order
    dropped.apply(edit moved, word => word)
    @draft.set(Draft { order: moved })
  }

  // Tapping an arrow is easier than dragging on a small screen.
  fn move_up(word: Str) {
    var moved = copy @order
    if moved.find(word) is some(index) and index > 0 { moved.swap(index - 1, index) }
    @draft.set(Draft { order: moved })
  }

  <Sortable
    class="tiles"
    label="Your ranking"
    items={@order}
    id={word => word}
    name={word => word}
    on.move={move(value)}
  >
    view row(word) {
      index = @order.find(word) else 0
      <Tile word={word} rank={index + 1}/>
      <button
        class="ghost icon"
        aria-label="Move {word} up"
        disabled={index == 0}
        on.click={move_up(word)}
      >
        <Icon name={icons.arrow_up}/>
      </button>
    }
  </Sortable>
  <button class="primary big" on.click={await Server.rounds.lock(id, number, @order)}>
    <Icon name={icons.lock}/>
    "Lock my ranking"
  </button>
}
