// The nine masks, who wears which, and what one guest can see of that.

pub const seat_count = 4
pub const mask_count = 9

// What a mask gains when another guest wears its color.
pub const color_bonus = 4

pub type Seat = Int where 0 <= it < seat_count
pub type Rank = Int where 1 <= it <= mask_count
pub type Color = ruby | jade | azure

// There is one mask of each rank.
pub data Mask { key rank: Rank }

pub const all_seats: [Seat; 4] = [0, 1, 2, 3]
pub const all_masks: List<Mask> = List.filled_by(mask_count, i => Mask { rank: i + 1 })

pub fn Mask.color(self) -> Color {
  claim (result == :ruby) == (@rank % 3 == 1) and (result == :jade) == (@rank % 3 == 2)

  match @rank {
    1 | 4 | 7 => :ruby
    2 | 5 | 8 => :jade
    else => :azure
  }
}

pub fn Mask.name(self) -> Text { "{@color().name} {@rank}" }

// The mask that is worn in each seat.
pub type Deal { pub readonly worn: [Mask; 4] }
  claim are_different(@worn)

fn are_different(worn: [Mask; 4]) -> Bool {
  [a, b, c, d] = worn
  a != b and a != c and a != d and b != c and b != d and c != d
}

pub fn Deal.of(worn: [Mask; 4]) -> Deal? {
  if are_different(worn) { Deal { worn } } else { none }
}

// Returns none unless these are four different ranks.
pub fn Deal.from_ranks(ranks: [Int]) -> Deal? {
  [a, b, c, d] = ranks else return none
  Deal.of([try mask_of(a), try mask_of(b), try mask_of(c), try mask_of(d)])
}

pub spec fn example_deal() -> Deal {
  Deal { worn: [Mask { rank: 1 }, Mask { rank: 2 }, Mask { rank: 3 }, Mask { rank: 4 }] }
}

pub fn mask_of(rank: Int) -> Mask? { Mask { rank: try Rank.of(rank) } }

pub fn Deal.shares_color(self, seat: Seat) -> Bool {
  @worn.count(mask => mask.color() == @worn[seat].color()) > 1
}

pub fn Deal.score(self, seat: Seat) -> Int {
  spec is_shared = any other in 0..seat_count {
    other != seat and @worn[other].color() == @worn[seat].color()
  }

  claim result == @worn[seat].rank + (if is_shared { 4 } else { 0 })

  @worn[seat].rank + (if @shares_color(seat) { color_bonus } else { 0 })
}

// All that the guest in one seat can see: the other three masks, in the order of their seats. It
// has no room for the guest's own.
pub data Sight { seat: Seat, others: [Mask; 3] }

pub fn Deal.sight(self, seat: Seat) -> Sight {
  claim result.seat == seat
  claim every mask: Mask {
    result.rules_out(mask) == (@worn.has(mask) and mask != @worn[seat])
  }

  [a, b, c, d] = @worn
  others = match seat {
    0 => [b, c, d]
    1 => [a, c, d]
    2 => [a, b, d]
    else => [a, b, c]
  }

  Sight { seat, others }
}

pub fn Sight.rules_out(self, mask: Mask) -> Bool { @others.has(mask) }

// The deal as it would be if this guest wore the mask, or none if that can't be.
pub fn Sight.suppose(self, mask: Mask) -> Deal? {
  claim if result is some(deal) { deal.worn[@seat] == mask and deal.sight(@seat) == self }
  claim (result is not none) == are_different([mask, @others[0], @others[1], @others[2]])

  [a, b, c] = @others
  Deal.of(match @seat {
    0 => [mask, a, b, c]
    1 => [a, mask, b, c]
    2 => [a, b, mask, c]
    else => [a, b, c, mask]
  })
}
