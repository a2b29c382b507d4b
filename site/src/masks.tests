import ./helpers { deal_of }

fn scores(ranks: [Int]) -> List<Int> { all_seats.map(seat => deal_of(ranks).score(seat)) }

test "the colors take turns up the ranks" {
  expect all_masks.map(mask => mask.name()).join(", ")
    == "ruby 1, jade 2, azure 3, ruby 4, jade 5, azure 6, ruby 7, jade 8, azure 9"
}

test "a shared color adds four, however many share it" {
  expect scores([1, 7, 8, 9]) == [5, 11, 8, 9]
  expect scores([1, 4, 7, 9]) == [5, 8, 11, 9]
  expect scores([2, 3, 5, 6]) == [6, 7, 9, 10]
}

test "a deal is four different masks from the set" {
  expect Deal.from_ranks([1, 2, 3, 1]) is none
  expect Deal.from_ranks([1, 2, 3, 10]) is none
  expect Deal.from_ranks([1, 2, 3]) is none
}

test "a guest can imagine six deals, and one is the truth" (deal: Deal, seat: Seat) {
  imagined = all_masks.filter_map(mask => deal.sight(seat).suppose(mask))
  expect imagined.size == 6 and imagined.has(deal)
}
