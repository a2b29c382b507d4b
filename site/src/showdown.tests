import ./helpers { deal_of }

const everyone = [true; 4]

test "a shared color lifts a lower rank over the nine" {
  expect winners(deal_of([1, 7, 8, 9]), everyone) == [false, true, false, false]
}

test "a withdrawn guest can't win" {
  expect winners(deal_of([1, 7, 8, 9]), [true, false, true, true]) == [false, false, false, true]
}

test "a withdrawn guest's mask still counts for color" {
  expect outcome(deal_of([1, 7, 8, 9]), [false, true, true, true], 1) == :win
}

test "equal scores tie" {
  deal = deal_of([5, 2, 9, 1])
  expect outcome(deal, everyone, 0) == :tie and outcome(deal, everyone, 2) == :tie
  expect outcome(deal, everyone, 1) == :loss
}

test "a split pot loses no odd chip" {
  expect split(11, [true, false, true, false]) == [5, 0, 6, 0]
  expect split(11, [false, true, false, false]) == [0, 11, 0, 0]
}
