// A ball as the browser keeps it: just what was dealt and what was chosen. Reading it back plays it
// through the rules again, so no damaged save can give a ball that breaks them.
import json { Json }
import ./ball { Ball }
import ./betting { Wager }
import ./dance { Dance }
import ./masks { Deal, Mask, mask_of, seat_count }

// The rivals' namings are kept as their wagers are, so reading them back takes no reasoning.
pub type SavedNaming = awaited | made(List<Int?>) | not_held
pub SavedNaming is Json

pub data SavedDance is Json {
  ranks: List<Int>,
  wagers: List<Wager>,
  guess: Int? = none,
  has_whisper: Bool = false,
  // A save from before there were namings lacks this. Its unfinished dance still gets one.
  naming: SavedNaming = :not_held,
}

pub data SavedBall { dances: List<SavedDance> = [] }

// Version 2 added the namings, and version 3 the whisper. An earlier save still opens, with the
// defaults above for what it lacks.
pub SavedBall is Json {
  is_saved = true
  version = 3
  fn upgrade(take old: SavedBallV2) -> SavedBall { SavedBall { dances: old.dances } }
}

data SavedBallV2 { dances: List<SavedDance> = [] }

pub SavedBallV2 is Json {
  version = 2
  fn upgrade(take old: SavedBallV1) -> SavedBallV2 { SavedBallV2 { dances: old.dances } }
}

data SavedBallV1 { dances: List<SavedDance> = [] }
pub SavedBallV1 is Json

pub fn SavedBall.from(ball: Ball) -> SavedBall {
  claim result.dances.size == ball.past.size + 1
  claim every i, earlier in ball.past { records(result.dances[i], earlier) }
  claim records(result.dances[ball.past.size], ball.dance)

  dances = ball.dances().map(dance => SavedDance {
    ranks: dance.deal.worn.map(mask => Int(mask.rank)),
    wagers: dance.betting.moves.map(move => move.wager),
    guess: rank_of(dance.guess),
    has_whisper: dance.has_whisper,
    naming: match dance.naming {
      :awaited => SavedNaming.awaited
      :made(named) => :made(named.map(rank_of))
      :not_held => :not_held
    },
  })

  SavedBall { dances }
}

fn rank_of(choice: Mask?) -> Int? { choice.map(mask => Int(mask.rank)) }

spec fn records(saved: SavedDance, dance: Dance) -> Bool {
  saved.ranks.size == seat_count
    and every seat in 0..seat_count { saved.ranks[seat] == dance.deal.worn[seat].rank }
    and saved.wagers.size == dance.betting.moves.size
    and every i, move in dance.betting.moves { saved.wagers[i] == move.wager }
    and records_choice(saved.guess, dance.guess)
    and saved.has_whisper == dance.has_whisper
    and match dance.naming {
      :awaited => saved.naming is :awaited
      :not_held => saved.naming is :not_held
      :made(named) => saved.naming is :made(ranks)
        and ranks.size == seat_count
        and every seat in 0..seat_count { records_choice(ranks[seat], named[seat]) }
    }
}

spec fn records_choice(rank: Int?, choice: Mask?) -> Bool {
  if choice is some(mask) { rank == Int(mask.rank) } else { rank is none }
}

// Returns none if nothing was saved, or if the ball couldn't have been played.
pub fn SavedBall.restore(self) -> Ball? {
  first = try @dances.first()
  var ball = Ball(try Deal.from_ranks(first.ranks))
  for number, dance in @dances {
    if number > 0 and not ball.begin_next_dance(try Deal.from_ranks(dance.ranks)) { return none }
    if dance.guess is some(rank) { ball.set_guess(mask_of(rank)) }
    for wager in dance.wagers {
      if not ball.play(try ball.dance.betting.turn, wager) { return none }
    }

    // It may have been bought sooner, but no wager makes it harder to afford.
    if dance.has_whisper and not ball.buy_whisper() { return none }
    match dance.naming {
      :awaited => {}
      :made(ranks) => if not ball.make_namings(try read_namings(ranks)) { return none }
      :not_held => ball.skip_naming()
    }
  }

  ball
}

fn read_namings(ranks: [Int?]) -> [Mask?; 4]? {
  if ranks.size != seat_count { return none }
  var named: [Mask?; 4] = [none; 4]
  for seat, choice in ranks {
    if choice is some(rank) { named[seat] = try mask_of(rank) }
  }

  named
}
