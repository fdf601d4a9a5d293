// What a game calls each of its people. Repeats of a name are numbered, as in "Bo" and "bo (2)".
// A label can go in any sentence, and won't change how the rest of it reads.
import unicode
import ../share/direction
import ./access { Player }
import ./state { Game, State }

pub type Labels { by_id: Map<Text, Text> }

// Those who have left keep their place in the order, so nobody's leaving changes a label. An
// earlier release didn't note who left, so pass the people in the game's rounds as `others` to name
// those.
pub fn Labels.new(db: State, player: Player, others: [Text] = []) -> Labels {
  ids = Set.of(arrivals(db, player) + others).keys()
  labels = numbered(ids.map(id => name_of(db, id)))
  Labels { by_id: Map.of_pairs(List.filled_by(ids.size, at => (ids[at], labels[at]))) }
}

pub fn Labels.of(self, id: Str) -> Text { @by_id.get(id) else panic("the game doesn't know them") }

// The host comes first, and so never has a number.
pub fn of_host(db: State, game: Game) -> Text { numbered([name_of(db, game.host_id)])[0] }

// Everyone who has had a seat: the host, and then the rest in the order that they first joined.
fn arrivals(db: State, player: Player) -> List<Text> {
  leavers = db.leavers.all().under(player.game_id).to_list()
  stayers = access.seats(db, player).filter(((id, _)) => not db.leavers.has((player.game_id, id)))
  joins = leavers.map((((_, id), leaver)) => (leaver.first_joined, id))
    + stayers.map(((id, seat)) => (seat.joined, id))
  joins
    .sorted_by(((joined, id)) => (id != player.game.host_id, joined, id[..]))
    .map(((_, id)) => id)
}

fn name_of(db: State, user_id: Str) -> Text { db.names.get(user_id) else "" }

// Each takes the lowest number that's still free, since someone's own name may be "Bo (2)".
fn numbered(names: [Text]) -> List<Text> {
  claim result.size == names.size
  claim every i in 0..result.size {
    every j in 0..i { key(result[i]) != key(result[j]) }
  }

  var labels = List<Text>(), taken = Set<Text>(), last_numbers = Map<Text, Int>()
  for at, name in names {
    invariant labels.size == at and every label in labels { taken.has(key(label)) }
    invariant every i in 0..at {
      every j in 0..i { key(labels[i]) != key(labels[j]) }
    }

    plain = Text(unicode.trim(direction.without_controls(name)))
    var label = direction.contained(plain)
    edit number = last_numbers.get_or_insert(key(name), 1)
    while taken.has(key(label)) {
      number += 1
      label = direction.contained("{plain} ({number})")
    }

    taken.add(key(label))
    labels.push(label)
  }

  labels
}

// Labels look alike if they differ only in capitals, or in what a page doesn't draw.
fn key(label: Str) -> Text {
  var drawn = ""
  for c in label.chars {
    if not unicode.is_default_ignorable(c) {
      drawn.push_char(if is_blank(c) { ' ' } else { c })
    }
  }

  unicode.name_key(unicode.words(drawn).join(" "))
}

// A Braille cell and two hieroglyphs, which Unicode doesn't count as spaces.
fn is_blank(c: Char) -> Bool { c is '\u{2800}' | '\u{13441}' | '\u{13442}' }
