import ./betting { Betting }
import ./helpers { bettings_from, deal_of, moments_of_a_ball, wagers_of }
import ./masks { Mask }

test "any ball comes back as it was" (
  first: Deal,
  steps: List<(Wager, Mask?, Bool, [Mask?; 4], Deal)>,
) {
  var ball = Ball(first)
  for (wager, guess, wants_whisper, named, deal) in steps {
    ball.set_guess(guess)
    if wants_whisper { _ = ball.buy_whisper() }
    _ = ball.begin_next_dance(deal)
    _ = ball.make_namings(named)
    if ball.dance.betting.turn is some(seat) { _ = ball.play(seat, wager) }
  }

  expect json.decode<SavedBall>(json.encode(SavedBall.from(ball))).restore() == ball
}

// Generated steps seldom reach the later dances, and the page reads the ball back at every change.
test "a ball comes back as it was at every moment of the night" (seed: u64) {
  for ball in moments_of_a_ball(seed) {
    expect json.decode<SavedBall>(json.encode(SavedBall.from(ball))).restore() == ball
  }
}

test "a first dance comes back as it was, however the betting has gone" {
  set_time_limit(2m)
  for played in bettings_from(Betting(1)) {
    var ball = Ball(deal_of([5, 2, 9, 1]))
    for move in played.moves { expect ball.play(move.seat, move.wager) }
    expect SavedBall.from(ball).restore() == ball
  }
}

test "a ball that couldn't have been played isn't restored" {
  finished = SavedDance { ranks: [1, 2, 3, 4], wagers: wagers_of("www") }
  expect SavedBall { dances: List.filled(7, finished) }.restore() is not none
  expect SavedBall { dances: List.filled(8, finished) }.restore() is none

  flawed = each(
    SavedDance { ..finished, ranks: [1, 1, 3, 4] },
    SavedDance { ..finished, wagers: wagers_of("ww") },
    SavedDance { ..finished, wagers: wagers_of("wwws") },
    SavedDance { ..finished, wagers: wagers_of("rrrrr") },
    SavedDance { ..finished, naming: :awaited },
    SavedDance { ..finished, naming: :made([none, none, none]) },
    SavedDance { ..finished, naming: :made([none, some(10), none, none]) },
    SavedDance { ..finished, guess: 5, naming: :made([some(1), none, none, none]) },
  )
  expect SavedBall { dances: [flawed, finished] }.restore() is none
}

test "nor is one with a naming that came too soon, or couldn't be afforded" {
  named = SavedDance {
    ranks: [2, 7, 4, 6],
    wagers: wagers_of("rrrrsss"),
    naming: :made([none, none, none, some(3)]),
  }

  expect SavedBall { dances: [SavedDance { ..named, wagers: wagers_of("rrrr") }] }.restore() is none
  expect SavedBall { dances: [named, named] }.restore() is not none
  expect SavedBall { dances: [named, named, named] }.restore() is none
}

test "a whisper that could be afforded only after withdrawing is restored, and one that couldn't isn't" {
  costly = SavedDance {
    ranks: [2, 7, 4, 6],
    wagers: wagers_of("rrrrsss"),
    has_whisper: true,
    naming: :made([none, none, none, none]),
  }

  (letters, is_restored) = each(("rrrw", true), ("rrr", false), ("rrrrsss", false))
  fifth = SavedDance { ..costly, wagers: wagers_of(letters), naming: :awaited }
  restored = SavedBall { dances: List.filled(4, costly) + [fifth] }.restore()
  expect (restored is not none) == is_restored
}
