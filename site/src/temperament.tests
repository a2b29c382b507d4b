import ./helpers { betting_after }

test "the odds add up to one, and better chances never make a guest more timid" {
  seat = each(0..4)
  played = betting_after(each("", "r", "rsr", "rrrr"))
  tenths = each(0..10)
  worse = temperament_of(seat).odds(F64(tenths) / 10.0, played, seat)
  better = temperament_of(seat).odds(F64(tenths + 1) / 10.0, played, seat)
  expect Wager.all.all(wager => worse.of(wager) >= 0.0)
  expect (worse.raise + worse.stay + worse.withdraw - 1.0).abs() < 1e-9
  expect better.raise >= worse.raise and better.withdraw <= worse.withdraw
}

test "nobody withdraws when staying is free, or raises past the limit" {
  expect temperament_of(1).odds(0.0, betting_after("s"), 1).withdraw == 0.0
  expect temperament_of(1).odds(1.0, betting_after("rrrrs"), 1).raise == 0.0
}

test "a roll picks each wager in proportion to its odds" {
  odds = Odds { raise: 0.2, stay: 0.5, withdraw: 0.3 }
  picks = List.filled_by(10, i => odds.pick((F64(i) + 0.5) / 10.0))
  expect Wager.all.map(wager => picks.count(pick => pick == wager)) == [2, 5, 3]
}
