import ./helpers { deal_of }

fn sight() -> Sight { deal_of([1, 7, 8, 9]).sight(0) }

test "weight on a mask that is in plain sight is ignored" {
  guess = Belief(sight(), [1.0, 1.0, 1.0, 1.0, 2.0, 4.0, 50.0, 50.0, 50.0])
  expect guess.chances == [1000, 1000, 1000, 1000, 2000, 4000, 0, 0, 0]
}

test "a mask that is all but impossible keeps a sliver of a chance" {
  guess = Belief(sight(), [0.0, 1.0, 1.0, 1.0, 1.0, 1.0, 1.0, 1.0, 1.0])
  expect guess.chance(Mask { rank: 1 }) == 1
}

test "the expected score and the chance of winning follow the belief" {
  // Every color is in sight, so the masks from 1 to 6 would score from 5 to 10.
  guess = Belief(sight(), [1.0, 1.0, 1.0, 1.0, 2.0, 4.0, 0.0, 0.0, 0.0])
  expect guess.expected_score() == 8.4
  expect guess.win_chance([true; 4]) == 0.0

  // Against the jade 8 alone, the azure 6 wins and the ruby 4 ties.
  expect guess.win_chance([true, false, true, false]) == 0.45
}
