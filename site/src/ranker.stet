// A guesser's own list, to put in order and lock.
import icons { Icon }
import json { Json }
import storage
import extra/sortable { Move }
import ../../src/rounds
import ./hand_panel { Tile }

data Draft { order: List<Text> = [] }
Draft is Json

pub view Ranker(id: Str, number: Int, words: List<Text>, slot: Str, can_lock: Bool) {
  // This outlasts a reload. A game has one draft in each slot, which may be left from an earlier
  // round.
  live draft = storage.slot("{slot} {id}", Draft {})
  live is_current = @draft.value.order.sorted() == words.sorted()
  live order = if @is_current { @draft.value.order } else { words }
  live board = sortable.board([@order], word => word, word => word, on.move: drop(value))

  // A word that hasn't been dropped yet is already drawn in its new place.
  var unfinished: Move<Text>? = none
  live drawn = if @unfinished is some(move) { moved(@order, move) } else { @order }

  // The order of a lock that's on its way.
  live sent = Server.rounds.lock.pending.first_where(
    call => call.args.id == id and call.args.number == number
  )?.args.ranking

  // The board cancels a move at any click outside it, before the Lock button hears that click. So
  // the move is only forgotten once the event is over.
  task follow_move {
    restart on @board.planned

    if @board.planned is none { await sleep(0s) }
    @unfinished = @board.planned
  }

  fn drop(move: Move<Text>) { @draft.set(Draft { order: moved(@order, move) }) }

  // Tapping an arrow is easier than dragging on a small screen.
  fn move_up(word: Str) {
    var raised = copy @order
    if raised.find(word) is some(index) and index > 0 { raised.swap(index - 1, index) }
    @draft.set(Draft { order: raised })
  }

  fn lock() {
    if @unfinished is some(move) { drop(move) }
    await Server.rounds.lock(id, number, @order)
  }

  if @sent is some(ranking) {
    <ol class="tiles">
      for index, word in ranking key word { <li><Tile word={word} rank={index + 1}/></li> }
    </ol>
  } else {
    <sortable.Column class="tiles" label="Your ranking" board={@board} index={0}>
      view row(word) {
        index = @drawn.find(word) else 0
        <Tile word={word} rank={index + 1}/>
        <button
          class="ghost icon"
          aria-label="Move {word} up"
          disabled={index == 0}
          on.click={move_up(word)}
        >
          <Icon name={icons.arrow_up}/>
        </button>
      }
    </sortable.Column>
  }
  <button class="primary big" disabled={not can_lock} on.click={await lock()}>
    <Icon name={icons.lock}/>
    "Lock my ranking"
  </button>
}

fn moved(order: [Text], move: Move<Text>) -> List<Text> {
  var rows: List<Text> = copy order
  move.apply(edit rows, word => word)
  rows
}
