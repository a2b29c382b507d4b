// The silver dish, which takes what namings and whispers cost, and pays those who named rightly.
import ./masks { Seat, seat_count }
import ./showdown

pub const naming_cost = 4
pub const whisper_cost = 2

// There are only 480 chips at the ball.
pub type Held = Int where 0 <= it <= 480

// What the earlier dances left in the dish, and the price of this dance's whisper if it was bought.
pub type BeforeNamings = Int where 0 <= it <= 480 + whisper_cost

// How a guest's naming turned out.
pub type Call = passed | wrong | right

// What goes into the dish at one showdown, and what comes out.
pub data Sharing {
  calls: [Call; 4],
  // All that's in the dish once the namings are paid for.
  total: Size,
  // What each guest takes who named rightly.
  share: Size,
  // How the rest is split, which is only after the last dance.
  last_split: [Int; 4],
  kept: Size,
}

pub fn Sharing.new(held: BeforeNamings, calls: [Call; 4], is_last: Bool) -> Sharing {
  spec right = calls.count(call => call == :right)
  claim result.calls == calls and result.total == held + 4 * calls.count(call => call != :passed)

  // The shares are as large as equal whole shares can be.
  claim if right == 0 {
    result.share == 0
  } else {
    0 <= result.total - right * result.share < right
  }

  claim right * result.share + result.last_split.sum() + result.kept == result.total

  // The last split is even, but for odd chips, which go one each to the later seats.
  claim if is_last { result.kept == 0 } else { result.last_split == [0; 4] }
  spec split = result.last_split
  claim 0 <= split[0] <= split[1] <= split[2] <= split[3] <= split[0] + 1

  total = held + naming_cost * calls.count(call => call != :passed)
  sharers = calls.count(call => call == :right)
  share = if sharers == 0 { 0 } else { total / sharers }
  rest = total - sharers * share
  last_split = if is_last { showdown.split(rest, [true; 4]) } else { [0; 4] }
  Sharing { calls, total, share, last_split, kept: if is_last { 0 } else { rest } }
}

// What a guest gains or loses by their own naming.
pub fn Sharing.naming_gain(self, seat: Seat) -> Int {
  match @calls[seat] {
    :passed => 0
    :wrong => -naming_cost
    :right => @share - naming_cost
  }
}

pub fn Sharing.gain(self, seat: Seat) -> Int { @naming_gain(seat) + @last_split[seat] }

// The dish makes no chips and loses none. A pass is free, and a right naming never costs anything.
pub proof fn the_dish_is_fair(held: BeforeNamings, calls: [Call; 4], is_last: Bool) {
  spec shared = Sharing(held, calls, is_last)
  claim shared.gain(0) + shared.gain(1) + shared.gain(2) + shared.gain(3) + shared.kept == held
  claim every seat in 0..seat_count {
    shared.gain(seat) == shared.naming_gain(seat) + shared.last_split[seat]
  }

  claim every seat in 0..seat_count {
    match calls[seat] {
      :passed => shared.naming_gain(seat) == 0
      :wrong => shared.naming_gain(seat) == -4
      :right => shared.naming_gain(seat) == shared.share - 4 and shared.share >= 4
    }
  }
}
