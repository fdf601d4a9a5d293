// Picks each round's trio and its words. It goes only by what everyone has seen of the earlier
// rounds, so a deal can't give away a list that was never revealed.
import random { Rng }
import ../share/limits { min_lap_pool, min_players, min_pool }
import ../share/round_state { Sight }
import ./round { Hand, list_size, Round }
import ./usage { Usage }
import ./words { Word }

// `history` has the oldest round first. No player or word may be listed twice.
pub fn deal(player_ids: [Text], pool: [Word], history: [Sight], edit rng: Rng) -> Round {
  require player_ids.size >= min_players and pool.size >= min_pool
  claim player_ids.has(result.giver_id)
  claim player_ids.has(result.head.guesser_id) and player_ids.has(result.belly.guesser_id)
  claim every word in result.head.words { pool.has(word) }
  claim every word in result.belly.words { pool.has(word) }
  claim result.stage() is :awaiting_clue and result.lap_start is none
  claim if words.has_no_repeat(pool) { words.has_no_repeat(result.head.words + result.belly.words) }

  // A generator of its own could have fewer seeds than `rng` has.
  claim never uses random.new

  (giver_id, head_id, belly_id) = pick_trio(player_ids, history, edit rng)
  drawn = rested_words(pool, history, min_pool, edit rng)

  // allow(slow-guard): it only compares ten words.
  Round {
    giver_id,
    head: deal_hand(head_id, drawn[..list_size], edit rng),
    belly: deal_hand(belly_id, drawn[list_size..2 * list_size], edit rng),
  }
}

// One round for each player. Chance puts them in a circle, and each gives to the next two.
pub fn deal_lap(player_ids: [Text], pool: [Word], history: [Sight], edit rng: Rng) -> List<Round> {
  require player_ids.size >= min_players and pool.size >= min_lap_pool(player_ids.size)
  claim result.size == player_ids.size
  claim every dealt in result {
    is_dealt_from(dealt, player_ids, pool) and dealt.lap_start == history.size + 1
  }

  // Each player has each role once.
  claim is_permutation(result.map(dealt => dealt.giver_id), player_ids)
  claim is_permutation(result.map(dealt => dealt.head.guesser_id), player_ids)
  claim is_permutation(result.map(dealt => dealt.belly.guesser_id), player_ids)

  claim if words.has_no_repeat(pool) {
    words.has_no_repeat(result.flat_map(dealt => dealt.head.words + dealt.belly.words))
  }

  claim never uses random.new

  var givers: List<Text> = copy player_ids
  rng.shuffle(edit givers)
  (heads, bellies) = (givers[1..] + givers[..1], givers[2..] + givers[..2])
  drawn = rested_words(pool, history, min_lap_pool(givers.size), edit rng)

  var lap = List<Round>()
  for at, giver_id in givers {
    invariant lap.size == at
    invariant every dealt in lap {
      is_dealt_from(dealt, player_ids, pool) and dealt.lap_start == history.size + 1
    }

    invariant lap.map(dealt => dealt.giver_id) == givers[..at]
    invariant lap.map(dealt => dealt.head.guesser_id) == heads[..at]
    invariant lap.map(dealt => dealt.belly.guesser_id) == bellies[..at]
    invariant lap.flat_map(dealt => dealt.head.words + dealt.belly.words)
      == drawn[..2 * list_size * at]

    listed = drawn[2 * list_size * at..2 * list_size * (at + 1)]
    prove every k: Text { words.count_of(listed, k) <= words.count_of(drawn, k) }
    prove listed[..list_size] + listed[list_size..] == listed

    // allow(slow-guard): it only compares ten words.
    lap.push(Round {
      giver_id,
      head: deal_hand(heads[at], listed[..list_size], edit rng),
      belly: deal_hand(bellies[at], listed[list_size..], edit rng),
      lap_start: history.size + 1,
    })
  }

  lap
}

spec fn is_dealt_from(dealt: Round, player_ids: [Text], pool: [Word]) -> Bool {
  player_ids.has(dealt.giver_id)
    and player_ids.has(dealt.head.guesser_id)
    and player_ids.has(dealt.belly.guesser_id)
    and (every word in dealt.head.words { pool.has(word) })
    and (every word in dealt.belly.words { pool.has(word) })
    and dealt.stage() is :awaiting_clue
    and (if words.has_no_repeat(pool) { words.has_no_repeat(dealt.head.words + dealt.belly.words) })
}

// The giver is whoever has waited longest to give. The guessers are the pair who have played least,
// then who have made a trio with this giver least, and then who have waited longest to play. Chance
// settles the ties, and who gets which list.
fn pick_trio(player_ids: [Text], history: [Sight], edit rng: Rng) -> (Text, Text, Text) {
  require player_ids.size >= min_players
  claim player_ids.has(result.0) and player_ids.has(result.1) and player_ids.has(result.2)

  var waiting: List<Text> = copy player_ids
  rng.shuffle(edit waiting)
  waiting.sort_by(id => history.find_last_where(past => past.giver_id == id) else -1)
  giver_id = waiting.remove(0)

  // Each pair is listed both ways round.
  candidates = waiting.map(id => Candidate(id, history))
  var pairs = candidates.flat_map(
    one => candidates.filter(other => other.id != one.id).map(other => (one, other))
  )

  prove every pair in pairs { candidates.has(pair.0) and candidates.has(pair.1) }

  with_giver = history.filter(past => past.has_player(giver_id))
  rng.shuffle(edit pairs)
  (head, belly) = pairs.min_by(
    ((one, other)) => (
      one.count + other.count,
      with_giver.count(past => past.has_player(one.id) and past.has_player(other.id)),
      min(one.last, other.last),
      max(one.last, other.last),
    )
  ) else panic("three players make a pair")
  (giver_id, head.id, belly.id)
}

// How many rounds a player has been dealt in, and the position in `history` of the last, or -1.
data Candidate { id: Text, count: Int, last: Int }

fn Candidate.new(id: Str, history: [Sight]) -> Candidate {
  Candidate {
    id,
    count: history.count(past => past.has_player(id)),
    last: history.find_last_where(past => past.has_player(id)) else -1,
  }
}

// The words that have been out of sight for longest, in a random order. A deal leaves ten of them,
// so that nobody can work out a list from the pool.
fn rested_words(pool: [Word], history: [Sight], count: Int, edit rng: Rng) -> List<Word> {
  require 0 <= count <= pool.size
  claim result.size == count and every word in result { pool.has(word) }
  claim every k: Text { words.count_of(result, k) <= words.count_of(pool, k) }

  // No word is passed over for one that has been used since, however either was spelled then.
  claim every word in result {
    every other in pool {
      result.has(other) or usage.last_used(history, word) <= usage.last_used(history, other)
    }
  }

  used = Usage(history)
  var rested: List<Word> = copy pool
  rng.shuffle(edit rested)
  rested.sort_by(word => used.last_use(word))
  prove every k: Text { words.count_of(rested, k) == words.count_of(pool, k) }
  rested.truncate(count)
  prove every word in rested {
    every other in pool {
      rested.has(other) or used.last_use(word) <= used.last_use(other)
    }
  }

  rng.shuffle(edit rested)
  rested
}

fn deal_hand(guesser_id: Str, listed: [Word], edit rng: Rng) -> Hand {
  Hand { guesser_id, words: copy listed, target: listed[rng.below(listed.size)] }
}
