// What the player is shown of a dance. Until the showdown, it's built from their sight alone.
import ./betting { Betting }
import ./dance { Dance, player }
import ./masks { Deal, Mask, Seat, all_masks, all_seats, color_bonus }
import ./outlook { Outlook }

pub data Place {
  key seat: Seat,
  mask: Mask?,
  score: Text,
  purse: Int,
  // What this guest has wagered, or at the showdown, what they take.
  chips: Int,
}

pub type Act = masked | showdown | replay

// A replay is paid out only at its last step.
pub data Scene { act: Act, betting: Betting, places: List<Place>, dish: Size, is_paid_out: Bool }

// The ball's latest dance. Once it's over, `replayed` may take it back to just after so many moves.
pub fn Scene.new(outlook: Outlook, replayed: Size?) -> Scene {
  dance = outlook.unmasked else return masked_scene(outlook)
  then = Dance { ..dance, betting: dance.betting.rewound(replayed else dance.betting.moves.size) }
  places = all_seats.map(seat => Place {
    seat,
    mask: dance.deal.worn[seat],
    score: describe_score([dance.deal], seat),
    purse: outlook.purses[seat] - dance.gain(seat) + then.gain(seat),
    chips: if then.is_over() { then.payouts()[seat] } else { then.betting.paid[seat] },
  })

  Scene {
    act: if replayed is none { :showdown } else { :replay },
    betting: then.betting,
    places,
    dish: then.chips_in_dish(),
    is_paid_out: then.is_over(),
  }
}

// The chips are just as the outlook has them. The masks and scores go by the player's guess, or
// else by all that they can't rule out.
fn masked_scene(outlook: Outlook) -> Scene {
  imagined = all_masks.filter(mask => outlook.guess is none or outlook.guess == mask)
  deals = imagined.filter_map(mask => outlook.sight.suppose(mask))
  places = all_seats.map(seat => Place {
    seat,
    mask: agreed_mask(deals, seat),
    score: describe_score(deals, seat),
    purse: outlook.purses[seat],
    chips: outlook.betting.paid[seat],
  })

  Scene { act: :masked, betting: outlook.betting, places, dish: outlook.dish, is_paid_out: false }
}

fn agreed_mask(deals: [Deal], seat: Seat) -> Mask? {
  mask = deals[0].worn[seat]
  if deals.all(deal => deal.worn[seat] == mask) { mask } else { none }
}

fn describe_score(deals: [Deal], seat: Seat) -> Text {
  mask = agreed_mask(deals, seat) else return "?"
  shared = deals.count(deal => deal.shares_color(seat))
  if shared == 0 { return "{mask.rank}" }
  if shared < deals.size { return "{mask.rank} or {mask.rank + color_bonus}" }
  "{mask.rank} + {color_bonus} = {deals[0].score(seat)}"
}

pub fn Scene.is_unmasked(self) -> Bool { @act != :masked }
pub fn Scene.has_won(self, seat: Seat) -> Bool { @is_paid_out and @places[seat].chips > 0 }

// Everyone watches the guest who is being waited for, or in a replay, the one who has just wagered.
pub fn Scene.watched(self) -> Seat? {
  if @is_unmasked() { @betting.moves.last()?.seat } else { @betting.turn else player }
}

pub fn Scene.is_lit(self, seat: Seat) -> Bool {
  if @is_paid_out { @has_won(seat) } else { @watched() == seat }
}
