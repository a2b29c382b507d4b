import test_tabs { css, wait }
import ./saved { SavedDance }
import ./visits { after_namings, masked, open_ball, open_betting, open_showdown }

with test_tabs

test "each wager has a key" {
  (key, said) = each(("r", "Raise to 4"), ("s", "Stay at 2"), ("w", "Withdraw"))
  tab = open_betting([2, 7, 4, 6], "rss")
  tab.press(key)
  expect tab.texts(css(".speech b"))[0] == said
}

test "the keys step through the replay and go on, but only after the showdown" {
  tab = open_betting([2, 7, 4, 6], "rww")
  before = tab.screen()
  for key in ["right", "p", "n"] { tab.press(key) }
  wait(10s)
  expect tab.screen() == before
  for key in ["w", "x", "right", "right", "right", "left"] { tab.press(key) }
  expect tab.is_visible("1 of 4")
  tab.press("p")
  wait(4s)
  expect tab.is_visible("2 of 4")
  for _ in 0..2 { tab.press("n") }
  expect tab.is_visible("Dance 2 of 7")
}

test "an arrow key on the slider moves one wager, and not two" {
  tab = open_showdown([2, 7, 4, 6], "rwww")
  tab.type("Wager to replay", "1")
  tab.press_in("Wager to replay", "right")
  expect tab.is_visible("2 of 4")
}

test "a key that's held down doesn't wager when your turn comes round" {
  tab = open_betting([2, 7, 4, 6], "ss")
  tab.key_down("w")
  wait(5s)
  tab.key_repeat("w")
  expect tab.is_visible("Your wager")
}

test "no key wagers while the rules are open" {
  tab = open_betting([2, 7, 4, 6], "rss")
  tab.click("How to play")
  expect tab.is_visible("The rules of the ball")
  tab.press("w")
  tab.click("Back to the ball")
  expect tab.is_visible("Your wager") and not tab.is_visible("The rules of the ball")
}

test "the rules give the naming, the dish, each rival's way and the whisper, and no key chooses behind them" {
  tab = open_ball([masked([2, 7, 4, 6], "www")])
  tab.click("How to play")
  for phrase in [
    "for 4 chips",
    "at least 16 chips for each dance still to come",
    "take equal whole shares",
    "The Doctor always names his likeliest mask.",
    "The Contessa names her likeliest if its chance is at least 60%",
    "the highest number to which he gives at least 10%",
    "For 2 chips, the whisper gives you the odds",
  ] {
    expect tab.has_text(css("dialog"), phrase)
  }

  tab.press("x")
  tab.click("Back to the ball")
  expect tab.is_visible("Name your mask, or pass")
}

test "nothing that a restless player does breaks the page" {
  set_time_limit(2m)
  at_naming: List<SavedDance> = [masked([2, 7, 4, 6], "rsrwrss")]
  dances: List<SavedDance> =
    each([masked([2, 7, 4, 6], "rss")], at_naming, after_namings(at_naming))
  open_ball(dances).run_random_steps(80)
}
