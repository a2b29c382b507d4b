import test_tabs { css, wait }
import ./visits { awaiting, danced, open_ball, open_dance }

with test_tabs

test "each wager has a key" {
  (key, said) = each(("r", "Raise to 4"), ("s", "Stay at 2"), ("w", "Withdraw"))
  tab = open_dance([2, 7, 4, 6], "rss")
  tab.press(key)
  expect tab.texts(css(".speech b"))[0] == said
}

test "the keys step through the replay and go on, but only after the showdown" {
  tab = open_dance([2, 7, 4, 6], "rww")
  before = tab.screen()
  for key in ["right", "p", "n"] { tab.press(key) }
  wait(10s)
  expect tab.screen() == before
  for key in ["w", "x", "right", "right", "right", "left"] { tab.press(key) }
  expect tab.is_visible("1 of 4")
  tab.press("p")
  wait(4s)
  expect tab.is_visible("2 of 4")
  for _ in 0..2 { tab.press("n") }
  expect tab.is_visible("Dance 2 of 7")
}

test "an arrow key on the slider moves one wager, and not two" {
  tab = open_dance([2, 7, 4, 6], "rwww")
  tab.type("Wager to replay", "1")
  tab.press_in("Wager to replay", "right")
  expect tab.is_visible("2 of 4")
}

test "a key that's held down doesn't wager when your turn comes round" {
  tab = open_dance([2, 7, 4, 6], "ss")
  tab.key_down("w")
  wait(5s)
  tab.key_repeat("w")
  expect tab.is_visible("Your wager")
}

test "no key wagers while the rules are open" {
  tab = open_dance([2, 7, 4, 6], "rss")
  tab.click("How to play")
  expect tab.is_visible("The rules of the ball")
  tab.press("w")
  tab.click("Back to the ball")
  expect tab.is_visible("Your wager") and not tab.is_visible("The rules of the ball")
}

test "nothing that a restless player does breaks the page" {
  set_time_limit(2m)
  dance = each(
    danced([2, 7, 4, 6], "rss"),
    danced([2, 7, 4, 6], "rsrwrss"),
    awaiting([2, 7, 4, 6], "rsrwrss"),
  )
  open_ball([dance]).run_random_steps(80)
}
