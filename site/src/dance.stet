// One hand of the game: a deal, the betting on it, and the naming.
import ./betting { Betting }
import ./masks { Deal, Mask, Seat, seat_count }
import ./showdown

pub const player: Seat = 0

// It's `not_held` only in a dance that was finished before there were namings.
pub type Naming = awaited | made | not_held

// `guess` is the mask that the player thinks they are wearing. No chips ride on it.
pub data Dance { deal: Deal, betting: Betting, guess: Mask? = none, naming: Naming = :awaited }

pub fn Dance.is_at_naming(self) -> Bool { @betting.is_over() and @naming is :awaited }

// Whether the masks are off.
pub fn Dance.is_over(self) -> Bool { @betting.is_over() and @naming is not :awaited }

// What each guest takes from the pot, which is nothing until the showdown.
pub fn Dance.payouts(self) -> [Int; 4] {
  // Chips paid out equal chips wagered exactly.
  claim result.sum() == if @is_over() { @betting.paid.sum() } else { 0 }
  claim every seat in 0..seat_count { result[seat] >= 0 }
  claim every seat in 0..seat_count {
    result[seat] == 0 or showdown.wins(@deal, @betting.is_in, seat)
  }

  // No winner is paid less than anyone else, but for an odd chip.
  claim every seat in 0..seat_count {
    if showdown.wins(@deal, @betting.is_in, seat) {
      every other in 0..seat_count { result[other] <= result[seat] + 1 }
    }
  }

  // An odd chip goes to the later seat.
  claim every seat in 0..seat_count {
    if showdown.wins(@deal, @betting.is_in, seat) {
      every earlier in 0..seat { result[earlier] <= result[seat] }
    }
  }

  if not @is_over() { return [0; 4] }
  showdown.split(@betting.pot(), showdown.winners(@deal, @betting.is_in))
}

pub fn Dance.gain(self, seat: Seat) -> Int { @payouts()[seat] - @betting.paid[seat] }

pub fn Dance.chips_on_table(self) -> Int {
  if @is_over() { 0 } else { @betting.pot() }
}

pub fn Dance.is_guess_right(self) -> Bool { @guess == @deal.worn[player] }
