import ./masks { all_seats }

fn gains(shared: Sharing) -> List<Int> { all_seats.map(seat => shared.gain(seat)) }

test "those who are right share the dish, and the odd chips stay" {
  even = Sharing(0, [:right, :passed, :right, :wrong], false)
  expect gains(even) == [2, 0, 2, -4] and even.kept == 0
  odd = Sharing(0, [:right, :wrong, :right, :right], false)
  expect gains(odd) == [1, -4, 1, 1] and odd.kept == 1
}

test "if nobody is right, the whole dish stays" {
  shared = Sharing(1, [:passed, :passed, :wrong, :wrong], false)
  expect gains(shared) == [0, 0, -4, -4] and shared.kept == 9
}

test "after the last dance's shares, the rest is split, with odd chips to the right" {
  nobody = Sharing(41, [:passed, :passed, :wrong, :wrong], true)
  expect nobody.last_split == [12, 12, 12, 13] and nobody.kept == 0
  three = Sharing(2, [:right, :right, :right, :passed], true)
  expect three.share == 4 and three.last_split == [0, 0, 1, 1] and gains(three) == [0, 0, 1, 1]
}
