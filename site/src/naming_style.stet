// How each rival turns a belief into a naming or a pass.
import ./belief { Belief }
import ./masks { Mask, all_masks }

pub type Rival = Int where 1 <= it <= 3

// The least chance on which the Contessa stakes her chips, and the least that flatters Harlequin.
pub const sure_percent = 60
pub const hopeful_percent = 10

// Returns none for a pass.
pub fn naming_by(rival: Rival, belief: Belief) -> Mask? {
  // The Contessa names her likeliest mask, just if it has 60% or more.
  claim if rival == 1 {
    if result is some(named) {
      is_likeliest(belief, named) and belief.chance(named) >= 6000
    } else {
      every mask: Mask { belief.chance(mask) < 6000 }
    }
  }

  // Harlequin always has a mask with 10% or more, and names the highest of them.
  claim if rival == 2 {
    result is some(named)
      and belief.chance(named) >= 1000
      and every mask: Mask { mask.rank <= named.rank or belief.chance(mask) < 1000 }
  }

  claim if rival == 3 { result is some(named) and is_likeliest(belief, named) }

  // Nobody throws chips away on a mask that is in plain sight.
  claim if result is some(named) { not belief.sight.rules_out(named) }

  match rival {
    1 => if has_percent(belief, likeliest(belief), sure_percent) { likeliest(belief) } else { none }
    2 => all_masks.last_where(mask => has_percent(belief, mask, hopeful_percent))
    else => likeliest(belief)
  }
}

// A chance is in hundredths of a percent.
fn has_percent(belief: Belief, mask: Mask, least: Int) -> Bool {
  belief.chance(mask) >= least * 100
}

fn likeliest(belief: Belief) -> Mask {
  claim is_likeliest(belief, result)

  var best = all_masks[0]
  for mask in all_masks {
    if belief.chance(mask) > belief.chance(best) { best = mask }
  }

  best
}

// Of equally likely masks, the lower number counts as likelier.
spec fn is_likeliest(belief: Belief, best: Mask) -> Bool {
  every mask: Mask {
    if mask.rank < best.rank {
      belief.chance(mask) < belief.chance(best)
    } else {
      belief.chance(mask) <= belief.chance(best)
    }
  }
}
