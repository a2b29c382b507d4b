import ./helpers { betting_after, bettings_from }

test "if nobody raises, everyone speaks twice" {
  expect betting_after("ssss sss").turn == 3
  expect betting_after("ssss ssss").is_over()
  expect betting_after("ssss ssss").pot() == 4
}

test "a raise doubles the stake, and staying matches it" {
  played = betting_after("rsr", opener: 1)
  expect played.paid == [1, 2, 2, 4] and played.turn == 0
  expect Wager.all.map(wager => played.cost(0, wager)) == [7, 3, 0]
}

test "a raise on the last turn has to be answered" {
  expect betting_after("ssss sssr ss").turn == 2
  expect betting_after("ssss sssr sss").is_over()
}

test "a guest who withdraws leaves their chips, and is skipped" {
  played = betting_after("rwss r")
  expect played.paid == [4, 1, 2, 2] and played.turn == 2
}

test "the betting ends when one guest is left" {
  expect betting_after("rww").turn == 3
  expect betting_after("rwww").is_over()
}

test "the stake stops at sixteen" {
  var played = betting_after("rrrr")
  expect not played.play(0, :raise)
  expect betting_after("rrrr sss").is_over() and betting_after("rrrr sss").pot() == 64
}

test "rewinding gives the betting as it was" {
  expect betting_after("rwsr s", opener: 2).rewound(2) == betting_after("rw", opener: 2)
}

test "any betting rewinds to each state that it passed through" (
  opener: Seat,
  wagers: List<Wager>,
) {
  var played = Betting(opener), states = List<Betting>()
  states.push(played)
  for wager in wagers {
    if played.play(played.turn else break, wager) { states.push(played) }
  }

  for count, state in states { expect played.rewound(count) == state }
}

// Rewinding reads only the earlier moves, so this covers every shorter count too.
test "every way of betting is played back as it went" {
  set_time_limit(2m)
  for played in bettings_from(Betting(each(0..4))) {
    expect played.rewound(played.moves.size) == played
  }
}

// The most moves that any way of going on from here can end with.
fn longest(from: Betting) -> Int {
  seat = from.turn else return from.moves.size
  var most = 0
  for wager in Wager.all {
    var next = copy from
    if next.play(seat, wager) { most = max(most, longest(next)) }
  }

  most
}

test "every way of betting ends within twenty wagers" {
  set_time_limit(2m)
  expect longest(Betting(each(0..4))) == 20
}
