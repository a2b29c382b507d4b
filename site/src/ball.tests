import ./helpers { deal_of, wagers_of }
import ./masks { all_seats }

fn play_out(edit ball: Ball, letters: Str) {
  for wager in wagers_of(letters) {
    seat = ball.dance.betting.turn else panic("the betting is over")
    expect ball.play(seat, wager)
  }
}

fn purses(ball: Ball) -> List<Int> { all_seats.map(seat => ball.purse(seat)) }

test "chips leave the purses as they are wagered, and go to the winner" {
  var ball = Ball(deal_of([1, 7, 8, 9]))
  expect purses(ball) == [119, 119, 119, 119]
  play_out(edit ball, "rwsr")
  expect purses(ball) == [116, 118, 119, 118]
  play_out(edit ball, "sws")
  expect purses(ball) == [116, 116, 119, 118]
  expect ball.make_namings([none; 4])
  expect purses(ball) == [116, 127, 119, 118]
  expect ball.begin_next_dance(deal_of([1, 2, 3, 4]))
  expect purses(ball) == [115, 126, 118, 117]
}

test "a ball is seven dances, and the opener moves round" {
  deal = deal_of([1, 7, 8, 9])
  var ball = Ball(deal)
  for number in 1..=7 {
    expect not ball.begin_next_dance(deal) and not ball.is_over()
    play_out(edit ball, "www")
    expect not ball.begin_next_dance(deal) and not ball.is_over()
    expect ball.make_namings([none; 4])
    expect ball.begin_next_dance(deal) == (number < 7)
  }

  expect ball.is_over()
  expect ball.dances().map(it => it.betting.opener) == [1, 2, 3, 0, 1, 2, 3]
}

test "a guess has to be possible, and made before the showdown" {
  var ball = Ball(deal_of([1, 7, 8, 9]))
  play_out(edit ball, "www")
  ball.set_guess(Mask { rank: 2 })
  ball.set_guess(Mask { rank: 7 })
  expect ball.make_namings([none; 4])
  ball.set_guess(Mask { rank: 1 })
  expect ball.dance.guess == Mask { rank: 2 } and not ball.dance.is_guess_right()
}
