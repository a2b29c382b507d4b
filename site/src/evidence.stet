// What the wagers so far give away.
//
// To weigh a mask for herself, a guest asks what each rival would be looking at if she wore it, and
// how likely their wagers would have been then. That depends on what they believed, which depends
// on what they thought that she believed, and so on down. But none of it depends on the real deal.
// So one table, built from the betting alone, answers the question for every sight that anyone
// might have, and each guest looks up the entries that agree with what she sees.
import ./belief { Belief }
import ./betting { Betting, Move, replayed }
import ./masks { Deal, Seat, Sight, all_masks, mask_count, seat_count }
import ./temperament { temperament_of }

const sight_count = seat_count * mask_count * mask_count * mask_count

// The player may do what no temperament would, such as withdraw when staying is free.
const least_odds = 0.001

// For each sight, the probability that a guest who had it would have wagered as they did.
pub type Evidence { likelihoods: List<F64> }
  claim @likelihoods.size == sight_count

pub fn Evidence.new() -> Evidence { Evidence { likelihoods: List.filled(sight_count, 1.0) } }

pub fn Evidence.from(betting: Betting) -> Evidence {
  claim identical(result, evidence_of(betting.opener, betting.moves))

  var heard = Evidence()
  for count, move in betting.moves { heard = heard.after(move, betting.rewound(count)) }
  heard
}

// What is known once each of these moves has been heard, in the setting in which it was made.
pub spec fn evidence_of(opener: Seat, moves: [Move]) -> Evidence {
  last = moves.last() else return Evidence()
  earlier = moves[..moves.size - 1]
  evidence_of(opener, earlier).after(last, replayed(opener, earlier))
}

pub fn Evidence.belief(self, sight: Sight) -> Belief {
  claim result.sight == sight

  var weights = [0.0; 9]
  for i, mask in all_masks {
    if sight.suppose(mask) is some(deal) { weights[i] = @weigh(deal, sight.seat) }
  }

  Belief(sight, weights)
}

// A guest's own wagers would have been the same whatever she wore, so they are left out.
fn Evidence.weigh(self, supposed: Deal, thinker: Seat) -> F64 {
  var weight = 1.0
  for seat in 0..seat_count {
    if seat != thinker { weight *= @likelihoods[place_of(supposed.sight(seat))] }
  }

  weight
}

pub fn Evidence.after(take self, move: Move, before: Betting) -> Evidence {
  var heard = take self
  heard.hear(move, before)
  heard
}

// This can work in place, since a guest's belief never reads the entries for her own seat.
fn Evidence.hear(edit self, move: Move, before: Betting) {
  for sight in sights_from(move.seat) {
    win_chance = @belief(sight).win_chance(before.is_in)
    odds = temperament_of(move.seat).odds(win_chance, before, move.seat)
    @likelihoods[place_of(sight)] *= max(odds.of(move.wager), least_odds)
  }
}

fn sights_from(seat: Seat) -> List<Sight> {
  var sights = List<Sight>()
  for a in all_masks {
    for b in all_masks {
      for c in all_masks {
        if a != b and a != c and b != c { sights.push(Sight { seat, others: [a, b, c] }) }
      }
    }
  }

  sights
}

fn place_of(sight: Sight) -> Int {
  [a, b, c] = sight.others
  ((sight.seat * mask_count + a.rank - 1) * mask_count + b.rank - 1) * mask_count + c.rank - 1
}
