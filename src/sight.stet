// What one person may see of a round. A page is only ever sent a Sight, and never a Round.
import ../share/round_state { Role, SeenHand, Sight, Stage }
import ./round { Hand, Round }

pub fn seen_by(round: Round, viewer_id: Str) -> Sight {
  spec is_revealed = round.head.ranking is not none and round.belly.ranking is not none
  spec is_giver = viewer_id == round.giver_id
  claim shows(result.head, round.head, viewer_id, is_giver, is_revealed)
  claim shows(result.belly, round.belly, viewer_id, is_giver, is_revealed)
  claim result.explanation == (if is_revealed or is_giver { round.clue?.explanation } else { none })

  // Everyone sees these.
  claim result.giver_id == round.giver_id and result.clue == round.clue?.word
  claim result.stage == round.stage() and result.points == round.points()
  claim result.lap_start == round.lap_start

  claim (result.role is :giver) == is_giver
  claim (result.role is :head) == (viewer_id == round.head.guesser_id)
  claim (result.role is :belly) == (viewer_id == round.belly.guesser_id)

  (role, stage) = (role_in(round, viewer_id), round.stage())
  may_see_explanation = stage is :scored or role is :giver
  Sight {
    role,
    stage,
    giver_id: round.giver_id,
    head: seen_hand(round.head, exposure(stage, role, is_own: role is :head)),
    belly: seen_hand(round.belly, exposure(stage, role, is_own: role is :belly)),
    clue: round.clue?.word,
    explanation: if may_see_explanation { round.clue?.explanation } else { none },
    points: round.points(),
    lap_start: round.lap_start,
  }
}

// Each part of `seen` is the hand's own if the viewer may see it, and is missing if they may not.
spec fn shows(
  seen: SeenHand,
  hand: Hand,
  viewer_id: Str,
  is_giver: Bool,
  is_revealed: Bool,
) -> Bool {
  is_own = viewer_id == hand.guesser_id
  seen.guesser_id == hand.guesser_id
    and seen.is_locked == (hand.ranking is not none)
    and (if is_revealed or is_giver or is_own {
      seen.words == hand.words
    } else {
      seen.words is none
    })
    and (if is_revealed or is_giver { seen.target == hand.target } else { seen.target is none })
    and (if is_revealed or is_own { seen.ranking == hand.ranking } else { seen.ranking is none })
    and (if is_revealed { seen.rank == hand.rank() } else { seen.rank is none })
}

fn role_in(round: Round, id: Str) -> Role {
  if id == round.giver_id { return :giver }
  if id == round.head.guesser_id { return :head }
  if id == round.belly.guesser_id { :belly } else { :audience }
}

type Exposure = hidden | to_rank | with_target | revealed

// The first row that matches wins.
table exposure(stage: Stage, role: Role, is_own: Bool) -> Exposure {
  :scored | _      | _     => :revealed
  _       | :giver | _     => :with_target
  _       | _      | true  => :to_rank
  _       | _      | false => :hidden
}

fn seen_hand(hand: Hand, shown: Exposure) -> SeenHand {
  closed = SeenHand { guesser_id: hand.guesser_id, is_locked: hand.ranking is not none }
  words: List<Text> = hand.words.map(word => Text(word))
  match shown {
    :hidden => closed
    :to_rank => SeenHand { ..closed, words, ranking: hand.ranking }
    :with_target => SeenHand { ..closed, words, target: hand.target }
    :revealed => SeenHand {
      ..closed,
      words,
      target: hand.target,
      ranking: hand.ranking,
      rank: hand.rank(),
    }
  }
}

// Nothing is held back from anyone at the end, whoever they are.
pub proof fn everyone_sees_all_of_a_scored_round(round: Round, viewer_id: Str) {
  spec seen = seen_by(round, viewer_id)
  claim if round.head.ranking is not none and round.belly.ranking is not none {
    seen.clue is not none
      and seen.explanation is not none
      and seen.points is not none
      and is_open(seen.head)
      and is_open(seen.belly)
  }
}

spec fn is_open(seen: SeenHand) -> Bool {
  seen.words is not none
    and seen.target is not none
    and seen.ranking is not none
    and seen.rank is not none
}

// ## Secrecy
// Each of these takes two rounds that differ only in what the viewer mustn't know, and proves that
// the viewer can't tell them apart.

// The targets, the explanation, and any list or ranking but the viewer's own may all differ.
pub proof fn only_the_giver_sees_more_than_their_own_list(a: Round, b: Round, viewer_id: Str) {
  claim if look_alike(a, b)
      and viewer_id != a.giver_id
      and (viewer_id != a.head.guesser_id or feel_alike(a.head, b.head))
      and (viewer_id != a.belly.guesser_id or feel_alike(a.belly, b.belly)) {
    seen_by(a, viewer_id) == seen_by(b, viewer_id)
  }
}

// Otherwise a giver could call off a round that was going badly.
pub proof fn the_giver_sees_no_ranking_early(a: Round, b: Round) {
  claim if look_alike(a, b)
      and a.clue == b.clue
      and (a.head.words, a.head.target) == (b.head.words, b.head.target)
      and (a.belly.words, a.belly.target) == (b.belly.words, b.belly.target) {
    seen_by(a, a.giver_id) == seen_by(b, a.giver_id)
  }
}

// The rounds agree on what everyone knows, and a ranking is still to be locked.
spec fn look_alike(a: Round, b: Round) -> Bool {
  (a.head.ranking is none or a.belly.ranking is none)
    and a.giver_id == b.giver_id
    and a.head.guesser_id == b.head.guesser_id
    and a.belly.guesser_id == b.belly.guesser_id
    and (a.head.ranking is none) == (b.head.ranking is none)
    and (a.belly.ranking is none) == (b.belly.ranking is none)
    and a.clue?.word == b.clue?.word
    and a.is_called_off == b.is_called_off
    and a.lap_start == b.lap_start
}

// The hands agree on what their guesser knows.
spec fn feel_alike(a: Hand, b: Hand) -> Bool { a.words == b.words and a.ranking == b.ranking }
