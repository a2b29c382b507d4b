// What the guests think and decide in a dance, and the rules that keep them honest.
import ./belief { Belief }
import ./betting { Betting, Wager }
import ./dance { Dance }
import ./evidence { Evidence }
import ./masks { Mask, Seat, Sight, seat_count }
import ./naming_style { Rival, naming_by }
import ./temperament { temperament_of }

pub fn belief_of(dance: Dance, seat: Seat) -> Belief {
  belief_from(dance.deal.sight(seat), dance.betting)
}

pub fn belief_from(sight: Sight, betting: Betting) -> Belief {
  Evidence.from(betting).belief(sight)
}

// `roll` is a random number that's at least 0 and less than 1.
pub fn decide(dance: Dance, seat: Seat, roll: F64) -> Wager {
  // A wager that the rules refused would leave the game waiting for ever.
  claim if roll >= 0.0 and not dance.betting.is_over() { dance.betting.allows(result) }

  // She goes by her own temperament and her own belief, which is what the others assume of her.
  spec win_chance = belief_of(dance, seat).win_chance(dance.betting.is_in)
  claim result == temperament_of(seat).odds(win_chance, dance.betting, seat).pick(roll)

  decide_from(dance.deal.sight(seat), dance.betting, roll)
}

fn decide_from(sight: Sight, betting: Betting, roll: F64) -> Wager {
  win_chance = belief_from(sight, betting).win_chance(betting.is_in)
  temperament_of(sight.seat).odds(win_chance, betting, sight.seat).pick(roll)
}

// The mask that a rival would name after these wagers, if she could afford to.
pub fn mask_to_name(dance: Dance, rival: Rival) -> Mask? {
  naming_by(rival, belief_of(dance, rival))
}

// Swap a guest's own mask for any other, and they believe the same and decide the same.
pub proof fn own_mask_is_never_used(a: Dance, b: Dance, seat: Seat, roll: F64) {
  require a.betting == b.betting
  require every other in 0..seat_count { other == seat or a.deal.worn[other] == b.deal.worn[other] }

  claim decide(a, seat, roll) == decide(b, seat, roll)
  claim belief_of(a, seat) == belief_of(b, seat)
  claim if seat > 0 { mask_to_name(a, seat) == mask_to_name(b, seat) }
}

// Whatever has been wagered, no guest gives any chance to a mask that is on another's face.
pub proof fn seen_masks_have_no_chance(dance: Dance, seat: Seat, other: Seat) {
  require other != seat

  claim belief_of(dance, seat).chance(dance.deal.worn[other]) == 0
}

// Nor can any bluff make a guest rule out the mask that they really wear.
pub proof fn the_truth_keeps_a_chance(dance: Dance, seat: Seat) {
  claim belief_of(dance, seat).chance(dance.deal.worn[seat]) > 0
}
