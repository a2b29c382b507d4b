// Unless a test says otherwise, you wear the 2, the Contessa the 7, Harlequin the 4 and the Doctor
// the 6.
import ./helpers { deal_of, play_out }
import ./masks { all_seats, mask_of }

fn first_dance(letters: Str, own: Int = 2) -> Ball {
  var ball = Ball(deal_of([own, 7, 4, 6]))
  play_out(edit ball, letters)
  ball
}

fn play_next_dance(edit ball: Ball, letters: Str, own: Int = 2) {
  expect ball.begin_next_dance(deal_of([own, 7, 4, 6]))
  play_out(edit ball, letters)
}

fn choose(edit ball: Ball, choice: Choice, tried_on: Int) -> Bool {
  ball.set_guess(mask_of(tried_on))
  hold_naming(edit ball, choice)
}

// Gives what each guest named, then the purses, and then the dish.
fn outcome(ball: Ball) -> Text {
  named = all_seats.map(seat => ball.dance.named_by(seat).map(mask => "{mask.rank}") else "-")
  purses = all_seats.map(seat => "{ball.purse(seat)}")
  "{named.join(" ")}, {purses.join(" ")}, {ball.dance.chips_in_dish()}"
}

test "those who name rightly share the dish, apart from the pot" {
  (own, letters, choice, after) = each(
    (2, "rrrrsss", Choice.name, "2 - 4 3, 106 168 106 100, 0"),
    (2, "rrrrsss", :pass, "- - 4 3, 104 168 108 100, 0"),
    (1, "rrrrsss", :pass, "- 2 5 2, 104 164 100 100, 12"),
    (2, "rwrww", :name, "2 3 4 6, 120 114 120 125, 1"),
  )
  var ball = first_dance(letters, own: own)
  expect choose(edit ball, choice, 2) and outcome(ball) == after

  // Either choice is final.
  expect not choose(edit ball, each(Choice.all), 5) and outcome(ball) == after
}

test "there's no naming without a mask tried on, or before the betting is over" {
  var ball = first_dance("rrrrsss")
  expect not hold_naming(edit ball, :name) and ball.dance.is_at_naming()
  ball = first_dance("rrrrss")
  expect not choose(edit ball, each(Choice.all), 2)
}

test "the dish grows while nobody is right, and is split before the night is decided" {
  var ball = first_dance("rwrww")
  expect choose(edit ball, :name, 2)
  for number in 2..=7 {
    play_next_dance(edit ball, "www")
    expect ball.dance.chips_in_dish() == 1 + 8 * (number - 2) and not ball.is_over()
    expect hold_naming(edit ball, :pass) and outcome(ball).starts_with("- - 9 1,")
  }

  expect outcome(ball) == "- - 9 1, 130 128 110 112, 0" and ball.leaders() == [0]
}

test "a naming must leave 16 chips for each dance to come, and the pot doesn't count" {
  var ball = first_dance("rrrrsss")
  expect choose(edit ball, :name, 5) and outcome(ball) == "5 - 4 3, 100 168 112 100, 0"
  play_next_dance(edit ball, "rrrrsss")
  expect choose(edit ball, :name, 5) and outcome(ball).ends_with(", 80 216 92 80, 12")

  (own, after) = each((2, "- 3 1 -, 64 260 72 64, 20"), (9, ", 128 196 72 64, 20"))
  play_next_dance(edit ball, "rrrrsss", own: own)
  expect not choose(edit ball, :name, own)
  expect choose(edit ball, :pass, own) and outcome(ball).ends_with(after)
}
