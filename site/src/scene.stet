// What the player is shown of a dance. Until the showdown, it's built from their sight alone.
import ./betting { Betting }
import ./dance { Dance, player }
import ./masks { Deal, Mask, Seat, all_masks, all_seats, color_bonus }
import ./outlook { Outlook }

pub data Place {
  key seat: Seat,
  mask: Mask?,
  score: Text,
  purse: Int,
  // What this guest has wagered, or at the showdown, what they take.
  chips: Int,
}

// A replay is unmasked throughout, and is paid out only at its last step.
pub data Scene {
  betting: Betting,
  places: List<Place>,
  dish: Size,
  is_unmasked: Bool,
  is_paid_out: Bool,
}

// The ball's latest dance, as it stood after this many moves.
pub fn Scene.new(outlook: Outlook, move_count: Size) -> Scene {
  deals = deals_to_show(outlook)

  // Until the showdown nothing has been paid out, so any of the deals gives the same chips.
  now = outlook.unmasked else Dance { deal: deals[0], betting: outlook.betting, dish: outlook.dish }
  then = Dance { ..now, betting: outlook.betting.rewound(move_count) }
  places = all_seats.map(seat => Place {
    seat,
    mask: agreed_mask(deals, seat),
    score: describe_score(deals, seat),
    purse: outlook.purses[seat] - now.gain(seat) + then.gain(seat),
    chips: if then.is_over() { then.payouts()[seat] } else { then.betting.paid[seat] },
  })

  Scene {
    betting: then.betting,
    places,
    dish: then.chips_in_dish(),
    is_unmasked: outlook.unmasked is not none,
    is_paid_out: then.is_over(),
  }
}

// The truth once it's out, or else the player's guess, or else all that they can't rule out.
fn deals_to_show(outlook: Outlook) -> List<Deal> {
  if outlook.unmasked is some(dance) { return [dance.deal] }
  imagined = all_masks.filter(mask => outlook.guess is none or outlook.guess == mask)
  imagined.filter_map(mask => outlook.sight.suppose(mask))
}

fn agreed_mask(deals: [Deal], seat: Seat) -> Mask? {
  mask = deals[0].worn[seat]
  if deals.all(deal => deal.worn[seat] == mask) { mask } else { none }
}

fn describe_score(deals: [Deal], seat: Seat) -> Text {
  mask = agreed_mask(deals, seat) else return "?"
  shared = deals.count(deal => deal.shares_color(seat))
  if shared == 0 { return "{mask.rank}" }
  if shared < deals.size { return "{mask.rank} or {mask.rank + color_bonus}" }
  "{mask.rank} + {color_bonus} = {deals[0].score(seat)}"
}

pub fn Scene.has_won(self, seat: Seat) -> Bool { @is_paid_out and @places[seat].chips > 0 }

// Everyone watches the guest who is being waited for, or in a replay, the one who has just wagered.
pub fn Scene.watched(self) -> Seat? {
  if @is_unmasked { @betting.moves.last()?.seat } else { @betting.turn else player }
}

pub fn Scene.is_lit(self, seat: Seat) -> Bool {
  if @is_paid_out { @has_won(seat) } else { @watched() == seat }
}
