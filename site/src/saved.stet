// A ball as the browser keeps it: just what was dealt and what was chosen. Reading it back plays it
// through the rules again, so no damaged save can give a ball that breaks them.
import json { Json }
import ./ball { Ball }
import ./betting { Wager }
import ./masks { Deal, mask_of }

pub data SavedDance is Json { ranks: List<Int>, wagers: List<Wager>, guess: Int? = none }
pub data SavedBall is Json { dances: List<SavedDance> = [] }

pub fn SavedBall.from(ball: Ball) -> SavedBall {
  dances = ball.dances().map(dance => SavedDance {
    ranks: dance.deal.worn.map(mask => Int(mask.rank)),
    wagers: dance.betting.moves.map(move => move.wager),
    guess: dance.guess.map(mask => Int(mask.rank)),
  })

  SavedBall { dances }
}

// Returns none if nothing was saved, or if the ball couldn't have been played.
pub fn SavedBall.restore(self) -> Ball? {
  first = try @dances.first()
  var ball = Ball(try Deal.from_ranks(first.ranks))
  for number, dance in @dances {
    if number > 0 and not ball.begin_next_dance(try Deal.from_ranks(dance.ranks)) { return none }
    if dance.guess is some(rank) { ball.set_guess(mask_of(rank)) }
    for wager in dance.wagers {
      if not ball.play(try ball.dance.betting.turn, wager) { return none }
    }
  }

  ball
}
