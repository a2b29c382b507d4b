// The ball that's being played.
import ./ball { Ball }
import ./masks { Deal, all_masks, seat_count }

pub var ball = Ball(shuffled_deal())
pub live dance = @ball.dance

fn shuffled_deal() -> Deal {
  var box = copy all_masks
  ranks = List.filled_by(seat_count, _ => box.remove(Random.below(box.size)).rank)
  Deal.from_ranks(ranks) else panic("a mask was drawn twice")
}
