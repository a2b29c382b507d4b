// One hand of the game: a deal, the betting on it, and the naming.
import ./betting { Betting }
import ./dish { Call, Held, Sharing, whisper_cost }
import ./masks { Deal, Mask, Seat, seat_count }
import ./showdown

pub const player: Seat = 0

// `made` has the mask that each guest named, or none for a pass. It's `not_held` only in a dance
// that was finished before there were namings.
pub type Naming = awaited | made([Mask?; 4]) | not_held

pub data Dance {
  deal: Deal,
  betting: Betting,
  // The mask that the player thinks they are wearing. No chips ride on it unless they name it.
  guess: Mask? = none,
  // Whether the player has paid to be told the odds.
  has_whisper: Bool = false,
  naming: Naming = :awaited,
  // What the earlier dances left in the dish. `chips_in_dish` gives what's there now.
  opening_dish: Held = 0,
  is_last: Bool = false,
}

pub fn Dance.is_at_naming(self) -> Bool { @betting.is_over() and @naming is :awaited }

// Whether the masks are off.
pub fn Dance.is_over(self) -> Bool { @betting.is_over() and @naming is not :awaited }

// What each guest takes from the pot, which is nothing until the showdown.
pub fn Dance.payouts(self) -> [Int; 4] {
  // Chips paid out equal chips wagered exactly.
  claim result.sum() == if @is_over() { @betting.paid.sum() } else { 0 }
  claim every seat in 0..seat_count { result[seat] >= 0 }
  claim every seat in 0..seat_count {
    result[seat] == 0 or showdown.wins(@deal, @betting.is_in, seat)
  }

  // No winner is paid less than anyone else, but for an odd chip.
  claim every seat in 0..seat_count {
    if showdown.wins(@deal, @betting.is_in, seat) {
      every other in 0..seat_count { result[other] <= result[seat] + 1 }
    }
  }

  // An odd chip goes to the later seat.
  claim every seat in 0..seat_count {
    if showdown.wins(@deal, @betting.is_in, seat) {
      every earlier in 0..seat { result[earlier] <= result[seat] }
    }
  }

  if not @is_over() { return [0; 4] }
  showdown.split(@betting.pot(), showdown.winners(@deal, @betting.is_in))
}

pub fn Dance.named_by(self, seat: Seat) -> Mask? {
  if @naming is :made(named) { named[seat] } else { none }
}

pub fn Dance.call_of(self, seat: Seat) -> Call {
  claim (result == :passed) == (@named_by(seat) is none)
  claim (result == :right) == (@named_by(seat) == @deal.worn[seat])

  named = @named_by(seat) else return :passed
  if named == @deal.worn[seat] { :right } else { :wrong }
}

pub fn Dance.paid_for_whisper(self, seat: Seat) -> Int {
  claim result == if @has_whisper and seat == 0 { 2 } else { 0 }

  if @has_whisper and seat == player { whisper_cost } else { 0 }
}

// Until the showdown, only the whisper's price goes into the dish, and nothing comes out.
pub fn Dance.sharing(self) -> Sharing {
  claim every seat in 0..seat_count {
    result.calls[seat] == if @is_over() { @call_of(seat) } else { :passed }
  }

  claim result
    == Sharing(@opening_dish + @paid_for_whisper(player), result.calls, @is_last and @is_over())

  held = @opening_dish + @paid_for_whisper(player)
  if not @is_over() { return Sharing(held, [:passed; 4], false) }
  Sharing(held, [@call_of(0), @call_of(1), @call_of(2), @call_of(3)], @is_last)
}

// What a guest has won or lost so far, by the pot, the whisper and the dish together.
pub fn Dance.gain(self, seat: Seat) -> Int {
  @payouts()[seat] - @betting.paid[seat] - @paid_for_whisper(seat) + @sharing().gain(seat)
}

pub fn Dance.chips_in_dish(self) -> Size { @sharing().kept }

pub fn Dance.chips_on_table(self) -> Int {
  if @is_over() { 0 } else { @betting.pot() }
}

pub fn Dance.is_guess_right(self) -> Bool { @guess == @deal.worn[player] }
