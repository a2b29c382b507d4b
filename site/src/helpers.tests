// Helpers that make deals, bettings and balls. visits.tests has those that open the page.
import random
import ./ball { Ball }
import ./betting { Betting, Wager }
import ./dance { Dance }
import ./masks { Deal, Mask, Seat, all_masks }

pub fn deal_of(ranks: [Int]) -> Deal { Deal.from_ranks(ranks) else panic("that isn't a deal") }

// Reads wagers from their first letters, as in "rssw".
pub fn wagers_of(letters: Str) -> List<Wager> {
  letters.bytes.filter_map(letter => Wager.all.first_where(wager => wager.name[0] == letter))
}

pub fn letters_of(betting: Betting) -> Text {
  betting.moves.map(move => move.wager.name.first_bytes(1)).join("")
}

pub fn betting_after(letters: Str, opener: Seat = 0) -> Betting {
  var played = Betting(opener)
  for wager in wagers_of(letters) {
    seat = played.turn else panic("the betting is over")
    if not played.play(seat, wager) { panic("that wager isn't allowed") }
  }

  played
}

// A first dance, in which the Contessa speaks first, after these wagers.
pub fn dance_of(ranks: [Int], letters: Str) -> Dance {
  Dance { deal: deal_of(ranks), betting: betting_after(letters, opener: 1) }
}

// Makes these wagers in the ball's present dance.
pub fn play_out(edit ball: Ball, letters: Str) {
  for wager in wagers_of(letters) {
    seat = ball.dance.betting.turn else panic("the betting is over")
    expect ball.play(seat, wager)
  }
}

// This betting, and each that can follow from it.
pub fn bettings_from(start: Betting) -> List<Betting> {
  seat = start.turn else return [start]
  [start] + Wager.all
    .filter(wager => start.allows(wager))
    .flat_map(wager => bettings_from(start.after(seat, wager)))
}

// One finished betting for each stake, with the player in and out, and with one guest left or more.
pub fn endings_of_each_kind(opener: Seat) -> List<Betting> {
  finished = bettings_from(Betting(opener)).filter(betting => betting.is_over())
  Map.of(finished, it => ((it.stake, it.is_in[0], it.count_in() == 1), it)).values()
}

// One unfinished betting for each stake, with the player in and out, and on each guest's turn.
pub fn bettings_of_each_kind(opener: Seat) -> List<Betting> {
  unfinished = bettings_from(Betting(opener)).filter(betting => not betting.is_over())
  Map.of(unfinished, it => ((it.stake, it.is_in[0], it.turn), it)).values()
}

// Plays all seven dances at random, and gives the ball as it stood after each step.
pub fn moments_of_a_ball(seed: u64) -> List<Ball> {
  var rng = random.new(seed)
  deals = List.filled_by(7, _ => deal_of(rng.sample(all_masks, 4).map(mask => mask.rank)))
  var ball = Ball(deals[0]), moments = List<Ball>()
  loop {
    moments.push(ball)
    if ball.is_over() { return moments }
    if rng.below(8) == 0 and ball.buy_whisper() { continue }
    if ball.dance.betting.turn is some(seat) {
      ball.set_guess(all_masks.get(rng.below(12)))
      _ = ball.play(seat, Wager.all[rng.below(3)])
    } else if ball.dance.is_at_naming() {
      // These namings are right half the time. If any can't be afforded, they're drawn again.
      var named: [Mask?; 4] = [none; 4]
      for seat, worn in ball.dance.deal.worn {
        named[seat] = if rng.below(2) == 0 { worn } else { all_masks.get(rng.below(36)) }
      }

      ball.set_guess(named[0] else ball.dance.guess)
      _ = ball.make_namings(named)
    } else {
      _ = ball.begin_next_dance(deals[ball.past.size + 1])
    }
  }
}
