import ./betting { Betting, Wager }
import ./masks { Deal, Seat }

pub fn deal_of(ranks: [Int]) -> Deal { Deal.from_ranks(ranks) else panic("that isn't a deal") }

// Reads wagers from their first letters, as in "rssw".
pub fn wagers_of(letters: Str) -> List<Wager> {
  letters.bytes.filter_map(letter => Wager.all.first_where(wager => wager.name[0] == letter))
}

pub fn betting_after(letters: Str, opener: Seat = 0) -> Betting {
  var played = Betting(opener)
  for wager in wagers_of(letters) {
    seat = played.turn else panic("the betting is over")
    if not played.play(seat, wager) { panic("that wager isn't allowed") }
  }

  played
}
