// How a guest turns a chance of winning into a wager. Everyone knows everyone's temperament, which
// is what lets them reason back from a wager to what its maker must be looking at.
import ./betting { Betting, Wager }
import ./masks { Seat }

pub data Temperament {
  // How often they open the raising with no hope of winning.
  bluff: F64,
  // How far above a fair share their chances have to be before they like to raise.
  patience: F64,
  // How much better than break-even a call has to look. Below 1, they pay to see.
  caution: F64,
  // How blurred those two lines are.
  whim: F64,
}

// The first row isn't played by anyone. It's what the others assume about the player.
pub table temperament_of(seat: Seat) -> Temperament {
  0    => Temperament { bluff: 0.25, patience: 0.15, caution: 0.9, whim: 0.12 }
  1    => Temperament { bluff: 0.02, patience: 0.25, caution: 1.0, whim: 0.05 }
  2    => Temperament { bluff: 0.35, patience: 0.08, caution: 0.5, whim: 0.1 }
  else => Temperament { bluff: 0.1, patience: 0.15, caution: 0.7, whim: 0.06 }
}

// The probability of each wager.
pub data Odds { raise: F64, stay: F64, withdraw: F64 }

pub fn Temperament.odds(self, win_chance: F64, betting: Betting, seat: Seat) -> Odds {
  raise = @urge_to_raise(win_chance, betting)
  withdraw = (1.0 - raise) * @urge_to_withdraw(win_chance, betting, seat)
  Odds { raise, stay: 1.0 - raise - withdraw, withdraw }
}

fn Temperament.urge_to_raise(self, win_chance: F64, betting: Betting) -> F64 {
  if not betting.allows(:raise) { return 0.0 }

  // Bluffs grow rarer as they grow dearer, and even a sure winner sometimes lies low.
  (least, most) = (@bluff / F64(betting.stake).sqrt(), 0.95)
  fair_share = 1.0 / F64(betting.count_in())
  least + (most - least) * soft_step((win_chance - fair_share - @patience) / @whim)
}

fn Temperament.urge_to_withdraw(self, win_chance: F64, betting: Betting, seat: Seat) -> F64 {
  owed = betting.cost(seat, :stay)
  if owed == 0 { return 0.0 }
  break_even = F64(owed) / F64(betting.pot() + owed)
  0.97 * soft_step((break_even * @caution - win_chance) / @whim)
}

// Rises smoothly from 0 to 1, and is a half at 0.
fn soft_step(x: F64) -> F64 { 1.0 / (1.0 + (-x).exp()) }

pub fn Odds.of(self, wager: Wager) -> F64 {
  match wager {
    :raise => @raise
    :stay => @stay
    :withdraw => @withdraw
  }
}

// `roll` is a random number that's at least 0 and less than 1.
pub fn Odds.pick(self, roll: F64) -> Wager {
  // Each wager has a stretch of the rolls that's as long as its odds. Staying has the rest.
  claim (result == :raise) == (roll < @raise)
  claim (result == :withdraw) == (not (roll < @raise) and roll < @raise + @withdraw)

  if roll < @raise { return :raise }
  if roll < @raise + @withdraw { :withdraw } else { :stay }
}
