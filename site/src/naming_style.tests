import ./helpers { deal_of }

// What the Contessa, Harlequin and the Doctor would name, given these chances of the 1 to the 6.
fn namings(chances: [Int]) -> List<Int?> {
  var weights = [0.0; 9]
  for i, chance in chances { weights[i] = F64(chance) }
  belief = Belief(deal_of([1, 7, 8, 9]).sight(0), weights)
  [1, 2, 3].map(rival => naming_by(rival, belief).map(mask => Int(mask.rank)))
}

test "60% and 10% are enough, and what only rounds to them isn't" {
  expect namings([500, 6000, 1500, 1000, 500, 500]) == [some(2), some(4), some(2)]
  expect namings([502, 5999, 1500, 999, 500, 500]) == [none, some(3), some(2)]
}

test "of equally likely masks, the lower number counts as likelier" {
  expect namings([1, 1, 1, 1, 1, 1]) == [none, some(6), some(1)]
  expect namings([100, 100, 4800, 100, 4800, 100]) == [none, some(5), some(3)]
}
