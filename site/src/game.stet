// The ball that's being played, which is saved after every change.
import storage
import ./ball { Ball }
import ./masks { Deal, all_masks, seat_count }
import ./saved { SavedBall }

live slot = storage.slot("ball", SavedBall {})

// This one stands in until there's a ball to restore.
var unsaved_ball = Ball(shuffled_deal())

live restored = @slot.value.restore()
pub live has_begun = @restored is not none
pub live ball = @restored else @unsaved_ball
pub live dance = @ball.dance

pub fn begin() { save(@ball) }

fn save(changed: Ball) { @slot.set(SavedBall.from(changed)) }

fn shuffled_deal() -> Deal {
  var box = copy all_masks
  ranks = List.filled_by(seat_count, _ => box.remove(Random.below(box.size)).rank)
  Deal.from_ranks(ranks) else panic("a mask was drawn twice")
}
