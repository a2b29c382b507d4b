// What one guest believes about their own mask.
import ./masks { Deal, Mask, Sight, all_masks, mask_count }
import ./showdown

const certain = 10_000

// In ten-thousandths. It's a whole number so that "no chance" is exact.
pub type Chance = Int where 0 <= it <= certain

pub type Belief { pub readonly sight: Sight, chances: [Chance; 9] }
  // A mask has no chance if the guest can see it on someone else, and some chance otherwise.
  claim every i in 0..mask_count { (@chances[i] == 0) == @sight.rules_out(Mask { rank: i + 1 }) }

// Shares out the guest's belief in proportion to the weights, which are in order of rank.
pub fn Belief.new(sight: Sight, weights: [F64; 9]) -> Belief {
  claim result.sight == sight

  var total = 0.0, chances: [Chance; 9] = [0; 9]
  for i in 0..mask_count {
    if not sight.rules_out(Mask { rank: i + 1 }) { total += weights[i] }
  }

  for i in 0..mask_count {
    if sight.rules_out(Mask { rank: i + 1 }) { continue }

    // Anyone may be bluffing, so no wager rules a mask out altogether.
    chances[i] = (F64(certain) * weights[i] / total).round().to_int_clamped(1, certain)
  }

  Belief { sight, chances }
}

pub fn Belief.chance(self, mask: Mask) -> Chance { @chances[mask.rank - 1] }

pub fn Belief.probability(self, mask: Mask) -> F64 { F64(@chance(mask)) / F64(certain) }

pub fn Belief.expected_score(self) -> F64 { @average(deal => F64(deal.score(@sight.seat))) }

// The chance of beating those who are still in, with a tie counted as half.
pub fn Belief.win_chance(self, is_in: [Bool; 4]) -> F64 {
  @average(deal => match showdown.outcome(deal, is_in, @sight.seat) {
    :win => 1.0
    :tie => 0.5
    :loss => 0.0
  })
}

fn Belief.average(self, value: fn(Deal) -> F64) -> F64 {
  var total = 0.0
  for mask in all_masks {
    if @sight.suppose(mask) is some(deal) { total += F64(@chance(mask)) * value(deal) }
  }

  total / F64(@chances.sum())
}
