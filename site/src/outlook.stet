// All that the player may know of a ball. The views are given this and never the ball itself, so
// until the showdown they have no way to draw the player's mask, or anything that depends on it.
import ./ball { Ball, Warning }
import ./belief { Belief }
import ./betting { Betting }
import ./budget { Budget }
import ./dance { Dance, player }
import ./masks { Mask, Seat, Sight, seat_count }
import ./minds

pub data Outlook {
  past: List<Dance>,
  sight: Sight,
  betting: Betting,
  guess: Mask?,
  has_whisper: Bool,
  // The present dance in full, once the masks are off.
  unmasked: Dance?,
  purses: [Int; 4],
  // What's in the dish now, with the whisper's price if it has been paid.
  dish: Size,
  // What the player can spare for a naming or the whisper.
  budget: Budget,
  whisper_warning: Warning?,
  // Nobody has won until the ball is over.
  winners: List<Seat>,
  is_over: Bool,
}

pub fn Outlook.new(ball: Ball) -> Outlook {
  claim result.past == ball.past and result.sight == ball.dance.deal.sight(player)
  claim result.betting == ball.dance.betting and result.guess == ball.dance.guess
  claim result.unmasked == if ball.dance.is_over() { some(ball.dance) } else { none }
  claim every seat in 0..seat_count { result.purses[seat] == ball.purse(seat) }
  claim result.dish == ball.dance.chips_in_dish()
  claim result.has_whisper == ball.dance.has_whisper
  claim result.budget == ball.budget(player)
  claim result.budget.can_spare(4) == ball.can_afford_naming(player)
  claim (result.budget.can_spare(2) and not result.has_whisper and result.unmasked is none)
    == ball.can_buy_whisper()
  claim result.whisper_warning == ball.whisper_warning()
  claim result.is_over == (ball.past.size == 6 and ball.dance.is_over())
  claim every seat in 0..seat_count {
    result.winners.has(seat)
      == (result.is_over and every purse in result.purses { purse <= result.purses[seat] })
  }

  Outlook {
    past: ball.past,
    sight: ball.dance.deal.sight(player),
    betting: ball.dance.betting,
    guess: ball.dance.guess,
    has_whisper: ball.dance.has_whisper,
    unmasked: if ball.dance.is_over() { ball.dance } else { none },
    purses: [ball.purse(0), ball.purse(1), ball.purse(2), ball.purse(3)],
    dish: ball.dance.chips_in_dish(),
    budget: ball.budget(player),
    whisper_warning: ball.whisper_warning(),
    winners: if ball.is_over() { ball.leaders() } else { [] },
    is_over: ball.is_over(),
  }
}

pub fn Outlook.finished_dances(self) -> List<Dance> {
  if @unmasked is some(dance) { @past + [dance] } else { @past }
}

// This is none for the player until the showdown.
pub fn Outlook.mask_at(self, seat: Seat) -> Mask? {
  if @unmasked is some(dance) { return dance.deal.worn[seat] }
  if seat == player { none } else { @sight.others[seat - 1] }
}

// What the wagers suggest about the player's mask, which is none until they have paid for it.
pub fn Outlook.whisper(self) -> Belief? {
  if @has_whisper { minds.belief_from(@sight, @betting) } else { none }
}

// Swap the player's mask for any other, and nothing changes until the showdown, even if they have
// withdrawn, or the betting is over.
pub proof fn your_mask_is_hidden(a: Ball, b: Ball) {
  require a.past == b.past and a.dance.has_whisper == b.dance.has_whisper
  require a.dance.betting == b.dance.betting and a.dance.guess == b.dance.guess
  require every rival in 1..seat_count { a.dance.deal.worn[rival] == b.dance.deal.worn[rival] }
  require not a.dance.is_over() and not b.dance.is_over()

  claim Outlook(a) == Outlook(b)
}

// Every other mask shows on the right face, and so does the player's at the showdown.
pub proof fn the_rest_is_shown(ball: Ball, seat: Seat) {
  claim if seat != player or ball.dance.is_over() {
    Outlook(ball).mask_at(seat) == ball.dance.deal.worn[seat]
  }
}

// The finished dances add up to all that a guest has won or lost, but for what this one has cost.
pub proof fn the_standings_add_up(ball: Ball, seat: Seat) {
  spec spent = ball.dance.betting.paid[seat] + ball.dance.paid_for_whisper(seat)
  claim Outlook(ball).finished_dances().sum(dance => dance.gain(seat))
    == ball.purse(seat) + (if ball.dance.is_over() { 0 } else { spent }) - 120
}

// So all that is proved of a guest's belief is true of the whispered odds too.
pub proof fn the_whisper_is_your_belief(ball: Ball) {
  claim Outlook(ball).whisper()
    == if ball.dance.has_whisper { some(minds.belief_of(ball.dance, player)) } else { none }
}
