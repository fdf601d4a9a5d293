// What a game calls each of its people. Repeats of a name are numbered, as in "Bo" and "bo (2)".
// A label can go in any sentence, and won't change how the rest of it reads.
import unicode
import ../share/direction
import ./access { Player }
import ./state { Game, State }
import ./visible

// A reply's field of this type holds a label, even if it's called `name`. Those fields keep their
// names because a tab that's still open reads them.
pub type Label = Text

pub type Labels { by_id: Map<Text, Label> }

// Those who have left keep their place in the order, so nobody's leaving changes a label. An
// earlier release didn't note who left, so pass the people in the game's rounds as `others` to name
// those.
pub fn Labels.new(db: State, player: Player, others: [Text] = []) -> Labels {
  ids = Set.of(arrivals(db, player) + others).keys()
  labels = numbered(ids.map(id => raw_name(db, id)))
  Labels { by_id: Map.of_pairs(List.filled_by(ids.size, at => (ids[at], labels[at]))) }
}

pub fn Labels.of(self, id: Str) -> Label { @by_id.get(id) else panic("the game doesn't know them") }

// The host comes first, and so never has a number.
pub fn of_host(db: State, game: Game) -> Label { numbered([raw_name(db, game.host_id)])[0] }

// Everyone who has had a seat: the host, and then the rest in the order that they first joined.
fn arrivals(db: State, player: Player) -> List<Text> {
  leavers = db.leavers.all().under(player.game_id).to_list()
  stayers = access.seats(db, player).filter(((id, _)) => not db.leavers.has((player.game_id, id)))
  joins = leavers.map((((_, id), leaver)) => (leaver.first_joined, id))
    + stayers.map(((id, seat)) => (seat.joined, id))
  joins
    .sorted_by(((joined, id)) => (id != player.game.host_id, joined, id[..]))
    .map(((_, id)) => id)
}

// The name as it was typed, which mustn't be shown. It may pass for another's, or reorder a
// sentence.
fn raw_name(db: State, user_id: Str) -> Text { db.names.get(user_id) else "" }

// Each takes the lowest number that's still free, since someone's own name may be "Bo (2)".
fn numbered(names: [Text]) -> List<Label> {
  claim result.size == names.size
  claim every i in 0..result.size {
    every j in 0..i { key(result[i]) != key(result[j]) }
  }

  var labels = List<Label>(), taken = Set<Text>(), last_numbers = Map<Text, Int>()
  for at, name in names {
    invariant labels.size == at and every label in labels { taken.has(key(label)) }
    invariant every i in 0..at {
      every j in 0..i { key(labels[i]) != key(labels[j]) }
    }

    plain = Text(unicode.trim(direction.without_controls(name)))
    var label = direction.contained(plain)
    edit number = last_numbers.get_or_insert(key(name), 1)
    while taken.has(key(label)) {
      number += 1
      label = direction.contained("{plain} ({number})")
    }

    taken.add(key(label))
    labels.push(label)
  }

  labels
}

// Labels look alike if they differ only in capitals, or in what a page doesn't draw.
fn key(label: Str) -> Text {
  var drawn = ""
  for c in label.chars {
    if not unicode.is_default_ignorable(c) {
      drawn.push_char(if visible.is_blank(c) { ' ' } else { c })
    }
  }

  unicode.name_key(unicode.words(drawn).join(" "))
}
