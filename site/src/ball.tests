import ./helpers { deal_of, play_out }
import ./masks { all_seats }

fn purses(ball: Ball) -> List<Int> { all_seats.map(seat => ball.purse(seat)) }

test "chips leave the purses as they are wagered, and go to the winner" {
  var ball = Ball(deal_of([1, 7, 8, 9]))
  expect purses(ball) == [119, 119, 119, 119]
  play_out(edit ball, "rwsr")
  expect purses(ball) == [116, 118, 119, 118]
  play_out(edit ball, "sws")
  expect purses(ball) == [116, 116, 119, 118]
  expect ball.make_namings([none; 4])
  expect purses(ball) == [116, 127, 119, 118]
  expect ball.begin_next_dance(deal_of([1, 2, 3, 4]))
  expect purses(ball) == [115, 126, 118, 117]
}

test "a ball is seven dances, and the opener moves round" {
  deal = deal_of([1, 7, 8, 9])
  var ball = Ball(deal)
  for number in 1..=7 {
    expect not ball.begin_next_dance(deal) and not ball.is_over()
    play_out(edit ball, "www")
    expect not ball.begin_next_dance(deal) and not ball.is_over()
    expect ball.make_namings([none; 4])
    expect ball.begin_next_dance(deal) == (number < 7)
  }

  expect ball.is_over()
  expect ball.dances().map(it => it.betting.opener) == [1, 2, 3, 0, 1, 2, 3]
}

test "a guess has to be possible, and made before the showdown" {
  var ball = Ball(deal_of([1, 7, 8, 9]))
  play_out(edit ball, "www")
  ball.set_guess(Mask { rank: 2 })
  ball.set_guess(Mask { rank: 7 })
  expect ball.make_namings([none; 4])
  ball.set_guess(Mask { rank: 1 })
  expect ball.dance.guess == Mask { rank: 2 } and not ball.dance.is_guess_right()
}

test "the whisper's 2 chips go into the dish at once, and just once in a dance" {
  var ball = Ball(deal_of([2, 7, 4, 6]))
  play_out(edit ball, "rrr")
  expect ball.buy_whisper() and not ball.buy_whisper()
  expect purses(ball) == [117, 118, 116, 112]
  expect ball.dance.chips_in_dish() == 2 and ball.dance.chips_on_table() == 15
  play_out(edit ball, "rsss")
  expect not ball.buy_whisper() and ball.make_namings([none, none, Mask { rank: 4 }, none])
  expect purses(ball) == [102, 168, 106, 104]
  expect ball.begin_next_dance(deal_of([2, 7, 4, 6])) and not ball.dance.has_whisper
  expect ball.buy_whisper() and ball.purse(player) == 99
}

test "the whisper isn't sold once the masks are off" {
  var ball = Ball(deal_of([2, 7, 4, 6]))
  play_out(edit ball, "www")
  expect ball.make_namings([none; 4]) and not ball.buy_whisper()
}

test "a player who asks for every whisper and loses every 16 is never in debt" {
  deal = deal_of([2, 7, 4, 6])
  var ball = Ball(deal)
  for number in 1..=7 {
    expect ball.buy_whisper() == (number <= 4)
    play_out(edit ball, "rrrrsss")
    expect not ball.buy_whisper() and ball.make_namings([none; 4])
    _ = ball.begin_next_dance(deal)
  }

  expect ball.is_over() and ball.dance.chips_in_dish() == 0

  // That's 120, less 112 in wagers and 8 in whispers, and a quarter of the dish.
  expect ball.purse(player) == 2
}

// Each of these dances costs the player 18, so four of them leave just 16 for each that's to come.
fn after_costly_dances(count: Int) -> Ball {
  deal = deal_of([2, 7, 4, 6])
  var ball = Ball(deal)
  for _ in 0..count {
    expect ball.buy_whisper()
    play_out(edit ball, "rrrrsss")
    expect ball.make_namings([none; 4]) and ball.begin_next_dance(deal)
  }

  ball
}

test "with nothing to spare, the whisper is sold only once no wager can need its chips" {
  (letters, is_sold) = each(
    ("", false),
    ("rrrs", false),
    ("rrrw", true),
    ("www", true),
    ("rrrswww", true),
    ("rrrrsss", false),
  )
  var ball = after_costly_dances(4)
  play_out(edit ball, letters)
  expect ball.buy_whisper() == is_sold
}

test "the whisper's chips can't pay for a naming too" {
  var ball = after_costly_dances(2)
  play_out(edit ball, "rrrrsss")
  expect ball.can_afford_naming(player)
  expect ball.buy_whisper() and not ball.can_afford_naming(player)
}
