// What one guest believes about their own mask.
import ./masks { Deal, Mask, Sight, all_masks, mask_count }
import ./showdown

const certain = 10_000

// In ten-thousandths. It's a whole number so that "no chance" is exact.
pub type Chance = Int where 0 <= it <= certain

// Weights are made whole numbers before they are shared out, so that the chances add up whatever
// the floats came to. A part is far finer than a Chance.
const all_parts = 1_000_000_000
type Part = Int where 0 <= it <= all_parts

pub type Belief { pub readonly sight: Sight, chances: [Chance; 9] }
  // A mask has no chance if the guest can see it on someone else, and some chance otherwise.
  claim every i in 0..mask_count { (@chances[i] == 0) == @sight.rules_out(Mask { rank: i + 1 }) }
  // Anyone may be bluffing, so no mask is ever certain.
  claim every i in 0..mask_count { @chances[i] < certain }
  // The chances make a whole, but for rounding each of the nine by at most one.
  claim 9_991 <= @chances.sum() <= 10_009

// Shares out the guest's belief in proportion to the weights, which are in order of rank.
pub fn Belief.new(sight: Sight, weights: [F64; 9]) -> Belief {
  claim result.sight == sight

  // No wager rules a mask out altogether, so each keeps one part.
  var total = 0.0, parts: [Part; 9] = [0; 9]
  for i in 0..mask_count {
    if sight.rules_out(Mask { rank: i + 1 }) { continue }
    total += weights[i]
    parts[i] = 1
  }

  var whole = 0
  for i in 0..mask_count {
    invariant whole == parts[..i].sum()

    if parts[i] > 0 {
      parts[i] = (F64(all_parts) * weights[i] / total).to_int_clamped(1, all_parts)
    }

    whole += parts[i]
  }

  var chances: [Chance; 9] = [0; 9]
  for i in 0..mask_count {
    invariant (chances[..i].sum() * whole - certain * parts[..i].sum()).abs() <= i * whole

    chances[i] = share_of(parts[i], whole)
  }

  // Each share is out by at most one, so their sum is out by at most nine.
  prove whole == parts.sum() and whole > 0
  prove (chances.sum() - certain).abs() <= mask_count
  Belief { sight, chances }
}

// Rounding makes nothing impossible, and nothing certain.
fn share_of(part: Part, whole: Int) -> Chance {
  require 0 < whole, part <= whole

  claim (result == 0) == (part == 0)
  claim (result * whole - certain * part).abs() <= whole

  if part == 0 { 0 } else { ((certain * part + whole / 2) / whole).clamp(1, certain - 1) }
}

pub fn Belief.chance(self, mask: Mask) -> Chance { @chances[mask.rank - 1] }

pub fn Belief.probability(self, mask: Mask) -> F64 {
  claim if @sight.rules_out(mask) { result == 0.0 } else { 0.0 < result < 1.0 }

  F64(@chance(mask)) / F64(certain)
}

pub fn Belief.expected_score(self) -> F64 { @average(deal => F64(deal.score(@sight.seat))) }

// The chance of beating those who are still in, with a tie counted as half.
pub fn Belief.win_chance(self, is_in: [Bool; 4]) -> F64 {
  @average(deal => match showdown.outcome(deal, is_in, @sight.seat) {
    :win => 1.0
    :tie => 0.5
    :loss => 0.0
  })
}

fn Belief.average(self, value: fn(Deal) -> F64) -> F64 {
  var total = 0.0
  for mask in all_masks {
    if @sight.suppose(mask) is some(deal) { total += F64(@chance(mask)) * value(deal) }
  }

  total / F64(@chances.sum())
}
