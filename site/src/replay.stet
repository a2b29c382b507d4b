// A finished dance, retold one wager at a time, with what everyone was thinking.
import ./belief { Belief }
import ./betting { Betting, Move, replayed }
import ./cast { guest_at }
import ./dance { Dance, player }
import ./evidence { Evidence, evidence_of }
import ./masks { Seat, all_masks, all_seats, seat_count }
import ./minds
import ./words

// A guest's belief on either side of one wager.
pub data Thought { before: Belief, after: Belief }

// The first frame has no move, and shows the beliefs that everyone starts with.
pub data Frame { move_count: Size, move: Move?, betting_before: Betting, thoughts: List<Thought> }

pub fn frames_of(dance: Dance) -> List<Frame> {
  claim result.size == dance.betting.moves.size + 1
  claim every count in 0..result.size { retells(result[count], dance, count) }

  var heard = Evidence(), frames = List<Frame>()
  for count in 0..=dance.betting.moves.size {
    invariant identical(
      heard,
      evidence_of(dance.betting.opener, dance.betting.moves[..max(count - 1, 0)]),
    )
    invariant frames.size == count and every i in 0..count { retells(frames[i], dance, i) }

    move = dance.betting.moves[..count].last()
    betting_before = dance.betting.rewound(max(count - 1, 0))
    earlier = copy heard
    if move is some(made) { heard = heard.after(made, betting_before) }
    thoughts = all_seats.map(seat => {
      sight = dance.deal.sight(seat)
      Thought { before: earlier.belief(sight), after: heard.belief(sight) }
    })

    frames.push(Frame { move_count: count, move, betting_before, thoughts })
  }

  frames
}

// Whether the frame has this move of the dance, and each guest's belief on either side of it.
spec fn retells(frame: Frame, dance: Dance, count: Int) -> Bool {
  require 0 <= count <= dance.betting.moves.size

  (opener, moves) = (dance.betting.opener, dance.betting.moves)
  frame.move_count == count
    and frame.move == moves[..count].last()
    and frame.betting_before == replayed(opener, moves[..max(count - 1, 0)])
    and frame.thoughts.size == seat_count
    and every seat in 0..seat_count {
      sight = dance.deal.sight(seat)
      frame.thoughts[seat].before == evidence_of(opener, moves[..max(count - 1, 0)]).belief(sight)
        and frame.thoughts[seat].after == evidence_of(opener, moves[..count]).belief(sight)
    }
}

// Take any earlier moment of a dance. Its bubbles show the very beliefs that were acted on then,
// and the next frame starts from them.
pub proof fn bubbles_show_the_real_beliefs(dance: Dance, then: Dance, count: Size, seat: Seat) {
  require count <= dance.betting.moves.size and then.betting.moves == dance.betting.moves[..count]
  require then.deal == dance.deal and then.betting.opener == dance.betting.opener

  claim frames_of(dance)[count].thoughts[seat].after == minds.belief_of(then, seat)
  claim if count < dance.betting.moves.size {
    frames_of(dance)[count + 1].thoughts[seat].before == minds.belief_of(then, seat)
  }
}

// No bubble, before a wager or after it, gives any chance to a mask that is on another's face.
pub proof fn bubbles_rule_out_seen_masks(dance: Dance, count: Size, seat: Seat, other: Seat) {
  require count <= dance.betting.moves.size and other != seat

  spec thought = frames_of(dance)[count].thoughts[seat]
  claim thought.before.chance(dance.deal.worn[other]) == 0
  claim thought.after.chance(dance.deal.worn[other]) == 0
}

// Scores are shown in tenths, so they're rounded first to make the figures add up.
pub fn shown_score(belief: Belief) -> F64 { (belief.expected_score() * 10.0).round() / 10.0 }

pub fn Thought.change(self) -> F64 { shown_score(@after) - shown_score(@before) }

// A belief in the guest's own words.
pub fn musing(belief: Belief) -> Text {
  likeliest = all_masks.sorted_by(mask => -belief.chance(mask))
  (first, second) = (likeliest[0], likeliest[1])
  if belief.probability(first) >= 0.85 { return "Surely I'm the {first.rank}." }
  if belief.probability(first) >= 0.55 { return "Probably the {first.rank}…" }
  if belief.probability(first) + belief.probability(second) >= 0.7 {
    return "The {first.rank}, or the {second.rank}?"
  }

  shift = belief.expected_score() - Belief(belief.sight, [1.0; 9]).expected_score()
  if shift > 0.6 { return "Something rather fine…" }
  if shift < -0.6 { "Something humble, I fear." } else { "I could be anything." }
}

// What the wager's maker had to go on, and whom it swayed the most.
pub fn Frame.commentary(self) -> Text {
  move = @move
    else return "Everyone sees three masks, which leaves six equal chances. Your own bubble shows what you could have worked out."
  "{@describe_grounds(move)} {@describe_effect()}"
}

fn Frame.describe_grounds(self, move: Move) -> Text {
  chance = @thoughts[move.seat].before.win_chance(@betting_before.is_in)
  fair_share = 1.0 / F64(@betting_before.count_in())
  opening = if move.wager == :raise and chance < fair_share / 2.0 { "A bluff! " } else { "" }
  who = if move.seat == player {
    "You could reckon"
  } else {
    "{guest_at(move.seat).title} reckoned"
  }

  "{opening}{who} the chance of winning at {words.percent(chance)}."
}

fn Frame.describe_effect(self) -> Text {
  seat = all_seats.max_by(it => @thoughts[it].change().abs()) else panic("there are four seats")
  thought = @thoughts[seat]
  if thought.change().abs() < 0.25 { return "Nobody's hopes move much." }
  verb = if thought.change() > 0.0 { "gain" } else { "lose" }
  (from, to) = (shown_score(thought.before).to_fixed(1), shown_score(thought.after).to_fixed(1))
  "{words.does(seat, verb)} the most heart, from an expected score of {from} to {to}."
}
