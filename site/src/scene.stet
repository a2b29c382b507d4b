// What the player is shown of a dance. Until the showdown, it's built from their sight alone.
import ./betting { Betting }
import ./dance { Dance }
import ./masks { Deal, Mask, Seat, all_masks, all_seats, color_bonus }
import ./outlook { Outlook }

pub data Place {
  key seat: Seat,
  mask: Mask?,
  score: Text,
  purse: Int,
  // What this guest has wagered, or at the showdown, what they take.
  chips: Int,
}

pub data Scene { betting: Betting, places: List<Place>, is_unmasked: Bool }

// The ball's latest dance, as it stood after this many moves.
pub fn Scene.new(outlook: Outlook, move_count: Size) -> Scene {
  deals = deals_to_show(outlook)

  // If there are several deals then nothing has been paid out, and any of them gives the same
  // chips.
  now = Dance { deal: deals[0], betting: outlook.betting }
  then = Dance { ..now, betting: outlook.betting.rewound(move_count) }
  places = all_seats.map(seat => Place {
    seat,
    mask: agreed_mask(deals, seat),
    score: describe_score(deals, seat),
    purse: outlook.purses[seat] - now.gain(seat) + then.gain(seat),
    chips: if then.betting.is_over() { then.payouts()[seat] } else { then.betting.paid[seat] },
  })

  Scene { betting: then.betting, places, is_unmasked: outlook.unmasked is not none }
}

// The truth once it's out, or else the player's guess, or else all that they can't rule out.
fn deals_to_show(outlook: Outlook) -> List<Deal> {
  if outlook.unmasked is some(dance) { return [dance.deal] }
  imagined = all_masks.filter(mask => outlook.guess is none or outlook.guess == mask)
  imagined.filter_map(mask => outlook.sight.suppose(mask))
}

fn agreed_mask(deals: [Deal], seat: Seat) -> Mask? {
  mask = deals[0].worn[seat]
  if deals.all(deal => deal.worn[seat] == mask) { mask } else { none }
}

fn describe_score(deals: [Deal], seat: Seat) -> Text {
  mask = agreed_mask(deals, seat) else return "?"
  shared = deals.count(deal => deal.shares_color(seat))
  if shared == 0 { return "{mask.rank}" }
  if shared < deals.size { return "{mask.rank} or {mask.rank + color_bonus}" }
  "{mask.rank} + {color_bonus} = {deals[0].score(seat)}"
}

pub fn Scene.has_won(self, seat: Seat) -> Bool { @betting.is_over() and @places[seat].chips > 0 }

// Everyone watches the guest who is about to wager, or in a replay, the one who just has.
pub fn Scene.watched(self) -> Seat? {
  if @is_unmasked { @betting.moves.last()?.seat } else { @betting.turn }
}

pub fn Scene.is_lit(self, seat: Seat) -> Bool {
  if @betting.is_over() { @has_won(seat) } else { @watched() == seat }
}
