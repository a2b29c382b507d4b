// The host deals the masks, and takes the wagers and the namings. Every belief assumes a fair deal,
// and rivals who wager at their temperaments' odds, so all that's left to chance is done here.
import ./ball { Ball }
import ./betting { Wager }
import ./dance { Dance, player }
import ./masks { Deal, Mask, Seat, all_masks, seat_count }
import ./minds
import ./naming_style { Rival, naming_by }

pub fn new_ball() -> Ball {
  claim shuffled_deal.calls.size == 1
  claim last shuffled_deal returned deal and result == Ball(deal)

  Ball(shuffled_deal())
}

// Returns false if this dance isn't over, or is the last.
pub fn deal_next_dance(edit ball: Ball) -> Bool {
  claim result == (old ball.dance.is_over() and not old ball.is_last_dance())
  claim shuffled_deal.calls.size == 1
  claim if result { last shuffled_deal returned deal and ball.dance.deal == deal }
  claim if result { ball.past == old ball.past + [old ball.dance] }

  ball.begin_next_dance(shuffled_deal())
}

// Returns false if it isn't the player's turn, or the wager isn't allowed.
pub fn wager_for_player(edit ball: Ball, wager: Wager) -> Bool {
  claim result == (old ball.dance.betting.turn == player and old ball.dance.betting.allows(wager))
  claim ball.dance.betting == old ball.dance.betting.after(player, wager)
  claim ball.dance.deal == old ball.dance.deal and ball.past == old ball.past
  claim ball.dance.guess == old ball.dance.guess

  ball.play(player, wager)
}

// Makes the wager of the rival whose turn it is. Returns false if it's no rival's turn.
pub fn wager_for_rival(edit ball: Ball) -> Bool {
  claim result == (old ball.dance.betting.turn is some(seat) and seat != player)
  claim result or identical(ball, old ball)
  claim ball.dance.deal == old ball.dance.deal and ball.past == old ball.past
  claim ball.dance.guess == old ball.dance.guess

  // The dice are rolled once, and she wagers just what she decides on that roll.
  claim if result and old ball.dance.betting.turn is some(seat) {
    roll_dice.calls.size == 1
      and last roll_dice returned roll
      and ball.dance.betting
        == old ball.dance.betting.after(seat, minds.decide(old ball.dance, seat, roll))
  }

  seat = ball.dance.betting.turn else return false
  if seat == player { return false }
  ball.play(seat, minds.decide(ball.dance, seat, roll_dice()))
}

pub type Choice = name | pass

// The rivals choose only now, so until the player has, there is nothing of theirs to give away.
// Returns false if it isn't the naming, or the player can't name as they ask to.
pub fn hold_naming(edit ball: Ball, choice: Choice) -> Bool {
  spec can_name = old ball.dance.guess is not none and old ball.can_afford_naming(player)
  claim result == (old ball.dance.is_at_naming() and (choice == :pass or can_name))
  claim result or identical(ball, old ball)
  claim ball.past == old ball.past
  claim ball.dance == Dance { ..old ball.dance, naming: ball.dance.naming }
  claim if result { ball.dance.naming is :made(_) }
  claim if result {
    ball.dance.named_by(player) == if choice == :name { old ball.dance.guess } else { none }
  }

  // Each rival's naming comes from the ball as it stood before anyone chose.
  claim if result {
    every rival in 1..seat_count { ball.dance.named_by(rival) == naming_of(old ball, rival) }
  }

  if not ball.dance.is_at_naming() { return false }
  own = if choice == :name { some(ball.dance.guess else return false) } else { none }
  ball.make_namings([own, naming_of(ball, 1), naming_of(ball, 2), naming_of(ball, 3)])
}

fn naming_of(ball: Ball, rival: Rival) -> Mask? {
  claim result
    == if ball.can_afford_naming(rival) {
      naming_by(rival, minds.belief_of(ball.dance, rival))
    } else {
      none
    }

  if ball.can_afford_naming(rival) { minds.mask_to_name(ball.dance, rival) } else { none }
}

// Given the same wagers, swap a guest's own mask for any other, and the player's guess too. They
// have the same right to name, and a rival names the same.
pub proof fn namings_are_blind(a: Ball, b: Ball, seat: Seat) {
  require a.past == b.past and a.dance.betting == b.dance.betting
  require seat != player or a.dance.has_whisper == b.dance.has_whisper
  require every other in 0..seat_count {
    other == seat or a.dance.deal.worn[other] == b.dance.deal.worn[other]
  }

  claim a.can_afford_naming(seat) == b.can_afford_naming(seat)
  claim if seat != player { naming_of(a, seat) == naming_of(b, seat) }
}

// With the whisper or without it, everyone believes the same, and a rival wagers and names the
// same.
pub proof fn the_whisper_sways_nobody(bought: Ball, unbought: Ball, seat: Seat, roll: F64) {
  require bought.past == unbought.past
  require bought.dance == Dance { ..unbought.dance, has_whisper: true }

  claim minds.belief_of(bought.dance, seat) == minds.belief_of(unbought.dance, seat)
  claim minds.decide(bought.dance, seat, roll) == minds.decide(unbought.dance, seat, roll)
  claim if seat != player { naming_of(bought, seat) == naming_of(unbought, seat) }
}

// One of a million evenly spaced numbers, each as likely as the next.
fn roll_dice() -> F64 {
  claim Random.below.calls.size == 1
  claim last Random.below(1_000_000) returned drawn and result == F64(drawn) / 1_000_000.0
  claim 0.0 <= result < 1.0

  F64(Random.below(1_000_000)) / 1_000_000.0
}

fn shuffled_deal() -> Deal {
  // Each guest draws once, from all of the masks that are left, and wears the one drawn.
  claim Random.below.calls.size == seat_count
  claim every seat in 0..seat_count {
    Random.below.calls[seat].args.n == 9 - seat
      and Random.below.calls[seat].result == place_in_box(result, seat)
  }

  var box = copy all_masks
  ranks = List.filled_by(seat_count, _ => box.remove(Random.below(box.size)).rank)
  Deal.from_ranks(ranks) else panic("a mask was drawn twice")
}

// Where this guest's mask lay, counting from 0, among those that the earlier seats had left.
spec fn place_in_box(deal: Deal, seat: Seat) -> Int {
  rank = deal.worn[seat].rank
  rank - 1 - deal.worn[..seat].count(taken => taken.rank < rank)
}

// Every deal has its own one way of being drawn, so none is likelier than another.
pub proof fn every_deal_is_as_likely(a: Deal, b: Deal) {
  claim every seat in 0..seat_count { 0 <= place_in_box(a, seat) < 9 - seat }
  claim (a == b) == every seat in 0..seat_count { place_in_box(a, seat) == place_in_box(b, seat) }
}
