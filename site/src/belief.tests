import ./helpers { deal_of }

fn sight() -> Sight { deal_of([1, 7, 8, 9]).sight(0) }

test "weight on a mask that is in plain sight is ignored" {
  guess = Belief(sight(), [1.0, 1.0, 1.0, 1.0, 2.0, 4.0, 50.0, 50.0, 50.0])
  expect guess.chances == [1000, 1000, 1000, 1000, 2000, 4000, 0, 0, 0]
}

test "a mask that is all but impossible keeps a sliver of a chance" {
  guess = Belief(sight(), [0.0, 1.0, 1.0, 1.0, 1.0, 1.0, 1.0, 1.0, 1.0])
  expect guess.chance(Mask { rank: 1 }) == 1
}

test "each chance is its weight's share, to the nearest ten-thousandth" (
  deal: Deal,
  counts: [u16; 9],
) {
  // A long dance leaves weights as small as the second of these.
  (seen, scale) = (deal.sight(0), each(1.0, 1e-60))
  var weights = [0.0; 9]
  for i, count in counts { weights[i] = (F64(count) + 1.0) * scale }
  unseen = all_masks.filter(mask => not seen.rules_out(mask))
  total = unseen.sum(mask => Int(counts[mask.rank - 1]) + 1)
  for mask in unseen {
    share = 10_000.0 * (F64(counts[mask.rank - 1]) + 1.0) / F64(total)
    expect (F64(Belief(seen, weights).chance(mask)) - max(share, 1.0)).abs() < 0.5001
  }
}

test "with no weight on any mask, the six unseen ones are equally likely" {
  expect Belief(sight(), [0.0; 9]).chances == [1667, 1667, 1667, 1667, 1667, 1667, 0, 0, 0]
}

test "the expected score and the chance of winning follow the belief" {
  // Every color is in sight, so the masks from 1 to 6 would score from 5 to 10.
  guess = Belief(sight(), [1.0, 1.0, 1.0, 1.0, 2.0, 4.0, 0.0, 0.0, 0.0])
  expect guess.expected_score() == 8.4
  expect guess.win_chance([true; 4]) == 0.0

  // Against the jade 8 alone, the azure 6 wins and the ruby 4 ties.
  expect guess.win_chance([true, false, true, false]) == 0.45
}
