// Who takes the pot when the masks come off.
import ./masks { Deal, Seat, seat_count }

// Withdrawn guests can't win, though their masks still count for color.
pub fn wins(deal: Deal, is_in: [Bool; 4], seat: Seat) -> Bool {
  spec is_unbeaten = every other in 0..seat_count {
    not is_in[other] or deal.score(other) <= deal.score(seat)
  }

  claim result == (is_in[seat] and is_unbeaten)

  own_score = deal.score(seat)
  for other in 0..seat_count {
    if is_in[other] and deal.score(other) > own_score { return false }
  }

  is_in[seat]
}

pub fn winners(deal: Deal, is_in: [Bool; 4]) -> [Bool; 4] {
  claim every seat in 0..seat_count { result[seat] == wins(deal, is_in, seat) }
  claim result.has(true) == is_in.has(true)

  [wins(deal, is_in, 0), wins(deal, is_in, 1), wins(deal, is_in, 2), wins(deal, is_in, 3)]
}

// Divides the pot among the winners. An odd chip goes to the later seat.
pub fn split(pot: Size, has_won: [Bool; 4]) -> [Int; 4] {
  require has_won.has(true)

  claim result.sum() == pot
  claim every seat in 0..seat_count {
    if has_won[seat] { result[seat] >= 0 } else { result[seat] == 0 }
  }

  claim every a in 0..seat_count {
    every b in 0..seat_count {
      if has_won[a] and has_won[b] { result[a] <= result[b] + 1 }
    }
  }

  claim every later in 0..seat_count {
    every earlier in 0..later { not has_won[later] or result[earlier] <= result[later] }
  }

  var shares = [0; 4], left = pot, waiting = has_won.count(it => it)
  for seat in 0..seat_count {
    if has_won[seat] {
      shares[seat] = left / waiting
      left -= shares[seat]
      waiting -= 1
    }
  }

  shares
}

pub type Outcome = win | tie | loss

pub fn outcome(deal: Deal, is_in: [Bool; 4], seat: Seat) -> Outcome {
  spec is_level = any other in 0..seat_count {
    other != seat and is_in[other] and deal.score(other) == deal.score(seat)
  }

  claim (result == :loss) == not wins(deal, is_in, seat)
  claim (result == :tie) == (wins(deal, is_in, seat) and is_level)

  if not wins(deal, is_in, seat) { return :loss }
  if winners(deal, is_in).count(it => it) > 1 { :tie } else { :win }
}
