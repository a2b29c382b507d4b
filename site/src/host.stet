// The host does all that's left to chance. Every belief takes it for granted that this is fair.
import ./ball { Ball }
import ./masks { Deal, Seat, all_masks, seat_count }

pub fn new_ball() -> Ball {
  claim shuffled_deal.calls.size == 1
  claim last shuffled_deal returned deal and result == Ball(deal)

  Ball(shuffled_deal())
}

// Returns false if this dance isn't over, or is the last.
pub fn deal_next_dance(edit ball: Ball) -> Bool {
  claim result == (old ball.dance.betting.is_over() and not old ball.is_last_dance())
  claim shuffled_deal.calls.size == 1
  claim if result { last shuffled_deal returned deal and ball.dance.deal == deal }

  ball.begin_next_dance(shuffled_deal())
}

fn shuffled_deal() -> Deal {
  // Each guest draws once, from all of the masks that are left, and wears the one drawn.
  claim Random.below.calls.size == seat_count
  claim every seat in 0..seat_count {
    Random.below.calls[seat].args.n == 9 - seat
      and Random.below.calls[seat].result == place_in_box(result, seat)
  }

  var box = copy all_masks
  ranks = List.filled_by(seat_count, _ => box.remove(Random.below(box.size)).rank)
  Deal.from_ranks(ranks) else panic("a mask was drawn twice")
}

// Where this guest's mask lay, counting from 0, among those that the earlier seats had left.
spec fn place_in_box(deal: Deal, seat: Seat) -> Int {
  rank = deal.worn[seat].rank
  rank - 1 - deal.worn[..seat].count(taken => taken.rank < rank)
}

// Every deal has its own one way of being drawn, so none is likelier than another.
pub proof fn every_deal_is_as_likely(a: Deal, b: Deal) {
  claim every seat in 0..seat_count { 0 <= place_in_box(a, seat) < 9 - seat }
  claim (a == b) == every seat in 0..seat_count { place_in_box(a, seat) == place_in_box(b, seat) }
}
