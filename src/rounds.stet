// Dealing a round or a lap, and the moves in them. Each call names its round by number, so one from
// a screen that's behind can't land in a later round.
import calls
import random
import unicode
import server/backend { After, Tx, User }
import server/private_rows { Private }
import ../share/limits { max_rounds, min_lap_pool, min_players, min_pool }
import ../share/round_state { Sight }
import ./access { Player }
import ./dealer
import ./moves
import ./round { Clue, Round }
import ./state { State }
import ./words { SingleWord }

pub type Explanation = round.Explanation

pub type Kind = single | lap

// `number` is that of the first round to deal. Each deal has a seed of its own, which isn't saved,
// so one says nothing about the next.
export mutation deal(_user: User, id: Text, number: Int, kind: Kind = :single) -> After<Deal, ()> {
  // All 64 bits of it come from the system, and none from the clock or the caller.
  claim if succeeds {
    any Random.bytes(size) returned drawn { size == 8 and result.value.seed == drawn.load_le64(0) }
  }

  After(Deal { game_id: id, number, kind, seed: Random.bytes(8).load_le64(0) })
}

pub type Deal { pub readonly game_id: Text, number: Int, kind: Kind, seed: u64 }

pub Deal is backend.Change {
  fn save(self, _user: User, edit db: State, edit tx: Tx) {
    // The dealer gets the whole seed and one try, and what it makes is what's saved.
    claim before dealer.deal(_, _, _, rng) { identical(rng, random.new(@seed)) }
    claim before dealer.deal_lap(_, _, _, rng) { identical(rng, random.new(@seed)) }
    claim dealer.deal.calls.size + dealer.deal_lap.calls.size <= 1
    claim every dealer.deal returned dealt { access.saved_round(db, @game_id, @number) == dealt }
    claim every dealer.deal_lap returned lap {
      every at, dealt in lap { access.saved_round(db, @game_id, @number + at) == dealt }
    }

    claim dealer.deal called or dealer.deal_lap called or identical(db, old db)

    // Nothing else is saved.
    claim identical(db, State { ..old db, rounds: db.rounds })
    claim every key: (Text, Int) {
      identical(db.rounds.row(key), (old db).rounds.row(key))
        or any dealer.deal returned _ { key == (@game_id, @number) }
        or any dealer.deal_lap returned lap {
          key.0 == @game_id and @number <= key.1 < @number + lap.size
        }
    }

    // The proofs in rules.stet rest on these.
    claim every key: (Text, Int) {
      if (old db).rounds.row(key) is none and db.rounds.row(key) is not none {
        (old db).is_quiet(key.0)
      }
    }

    claim every dealer.deal_lap returned lap {
      every number in @number..@number + lap.size {
        db.rounds.row((@game_id, number))?.owner == @game_id
          and access.saved_round(db, @game_id, number)?.lap_start == @number
      }
    }

    claim every number: Int {
      if (old db).rounds.row((@game_id, number)) is none
          and access.saved_round(db, @game_id, number) is some(dealt)
          and words.has_no_repeat((old db).pools.row(@game_id)?.words else []) {
        words.has_no_repeat(dealt.head.words + dealt.belly.words)
      }
    }

    player = access.actor(db, tx, @game_id)
    count = access.round_count(db, player)

    // If two people press at once, they both get the round that they asked for.
    if 1 <= @number <= count { return }
    if @number != count + 1 { fail calls.invalid("That isn't the next round.") }
    history = access.sights(db, player)
    if deal_refusal(db, player, history, @kind) is some(reason) { fail calls.invalid(reason) }

    prove every index in 0..count {
      access.saved_sight(db, @game_id, index + 1, player.id) == history[index]
        and not history[index].is_in_play()
        and access.saved_round(db, @game_id, index + 1)?.is_over() == true
    }

    prove db.is_quiet(@game_id)

    var rng = random.new(@seed)
    (ready, pool) = (access.ready_ids(db, player), access.words_to_deal(db, player))
    dealt: List<Round> = match @kind {
      :single => [dealer.deal(ready, pool, history, edit rng)]
      :lap => dealer.deal_lap(ready, pool, history, edit rng)
    }

    prove every next in dealt {
      if words.has_no_repeat(pool) { words.has_no_repeat(next.head.words + next.belly.words) }
    }

    add_rounds(edit db, player.game_id, @number, dealt)
  }
}

fn add_rounds(edit db: State, game_id: Str, first: Int, dealt: [Round]) {
  require 1 <= first <= max_rounds
  claim only_adds(old db, db, game_id, first, dealt)
  claim every at, next in dealt { access.saved_round(db, game_id, first + at) == next }

  for at, next in dealt {
    invariant only_adds(old db, db, game_id, first, dealt[..at])

    db.rounds.insert((game_id, first + at), Private(game_id, next))
  }
}

spec fn only_adds(before: State, after: State, game_id: Str, first: Int, dealt: [Round]) -> Bool {
  identical(after, State { ..before, rounds: after.rounds }) and every key: (Text, Int) {
    if key.0 == game_id and first <= key.1 < first + dealt.size {
      before.rounds.row(key) is none
        and after.rounds.row(key)?.owner == game_id
        and access.saved_round(after, game_id, key.1) == dealt[key.1 - first]
    } else {
      identical(after.rounds.row(key), before.rounds.row(key))
    }
  }
}

// Returns why this player can't make this deal, or none if they can. The page shows this too.
pub fn deal_refusal(db: State, player: Player, history: [Sight], kind: Kind) -> Text? {
  if player.game.is_finished { return "This game has finished." }
  if history.find_where(seen => seen.is_in_play()) is some(index) {
    return "Round {index + 1} is still being played."
  }

  (count, ready) = (history.size, access.ready_ids(db, player).size)
  if count >= max_rounds { return "A game has at most {max_rounds} rounds." }
  if ready < min_players { return "A round needs {min_players} players who are ready." }
  if kind is :lap and count + ready > max_rounds {
    return "A lap of {ready} rounds would go past round {max_rounds}, which is a game's last."
  }

  if kind is :lap and access.pool_size(db, player) < min_lap_pool(ready) {
    return "A lap of {ready} rounds needs {min_lap_pool(ready)} words in the pool."
  }

  if access.pool_size(db, player) < min_pool { return "The pool needs at least {min_pool} words." }
  if count == 0 and not player.is_host() { return "The host deals the first round." }
  none
}

export mutation give_clue(
  edit db: State,
  edit tx: Tx,
  id: Text,
  number: Int,
  word: Text,
  explanation: Explanation = "",
) {
  claim succeeds
    == (access.is_in_game(old db, id, old tx.user_id)
      and access.saved_round(old db, id, number) is some(was)
      and SingleWord.of(unicode.trim(word)) is some(single)
      and was.with_clue(old tx.user_id, Clue { word: single, explanation }) succeeds)
  claim changes_only_round(old db, db, id, number)
  claim if succeeds {
    access.saved_round(db, id, number)?.clue is some(saved)
      and saved.word == unicode.trim(word)
      and saved.explanation == explanation
  }

  player = access.actor(db, tx, id)
  single = SingleWord.of(unicode.trim(word)) else fail calls.invalid(
    "A clue is one word of up to {words.max_length} letters, with no spaces or punctuation.",
    field: "word",
  )

  moves.make_move(edit db, player, number, :give_clue(Clue { word: single, explanation }))
}

// `ranking` has the guesser's five words, with their best guess first.
export mutation lock(edit db: State, edit tx: Tx, id: Text, number: Int, ranking: List<Text>) {
  claim succeeds
    == (access.is_in_game(old db, id, old tx.user_id)
      and access.saved_round(old db, id, number) is some(was)
      and was.with_ranking(old tx.user_id, ranking) succeeds)
  claim changes_only_round(old db, db, id, number)
  claim if succeeds {
    access.saved_round(db, id, number) is some(now)
      and (if tx.user_id == now.head.guesser_id { now.head } else { now.belly }).ranking == ranking
  }

  player = access.actor(db, tx, id)
  moves.make_move(edit db, player, number, :lock(ranking))
}

// For when one of the trio has gone quiet.
export mutation call_off(edit db: State, edit tx: Tx, id: Text, number: Int) {
  claim changes_only_round(old db, db, id, number)

  player = access.actor(db, tx, id)
  moves.make_move(edit db, player, number, :call_off)
}

// `lap_start` is the number of the lap's first round. Its scored rounds keep their points.
export mutation call_off_lap(edit db: State, edit tx: Tx, id: Text, lap_start: Int) {
  claim succeeds
    == (access.is_in_game(old db, id, old tx.user_id)
      and (old db).games.row(id)?.host_id == old tx.user_id)

  player = access.actor(db, tx, id)
  _ = player.as_host()
  moves.call_off_each(edit db, player, seen => seen.lap_start == lap_start)
}

// Anything else that was saved could carry a list or a target to where others can read it.
spec fn changes_only_round(before: State, after: State, game_id: Str, number: Int) -> Bool {
  identical(after, State { ..before, rounds: after.rounds })
    and after.rounds.differs_only_at(before.rounds, (game_id, number))
}
