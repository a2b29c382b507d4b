import test_tabs { becomes_true, css, open_tab, wait }
import ./visits { dish, is_at_naming, open_betting, open_showdown }

with test_tabs

test "the rivals wait for you to join, and then for your wager" {
  tab = open_tab("/")
  wait(1m)
  expect tab.count(css(".speech")) == 0
  tab.click("Join the ball")
  expect tab.is_visible("Contessa is thinking…")
  wait(1m)
  expect tab.count(css(".speech")) == 3 and tab.is_visible("Your wager")
}

test "each button takes what it says that it will" {
  tab = open_betting([2, 7, 4, 9], "rsr")
  expect tab.texts(css(".speech b")) == ["Raise to 2", "Stay at 2", "Raise to 4"]
  expect tab.texts(css(".wagers small")) == ["to 8, pay 7", "pay 3", "give up 1"]
  (button, purse, tally) = each(
    ("button.raise", "112", "Pot 16 · Stake 8"),
    ("button.stay", "116", "Pot 12 · Stake 4"),
    ("button.withdraw", "119", "Pot 9 · Stake 4"),
  )
  tab.click(css(button))
  expect tab.texts(css(".purse"))[0] == purse and tab.texts(css(".tally")) == [tally]
}

test "a double click wagers once, and not for the next guest" {
  tab = open_betting([2, 7, 4, 9], "sss")
  tab.double_click(css("button.raise"))
  expect tab.texts(css(".wagered")) == ["in for 2", "in for 1", "in for 1", "in for 1"]
}

test "there is no raising at the limit" {
  tab = open_betting([2, 7, 4, 9], "rrrsrss")
  expect tab.is_disabled(css("button.raise")) and tab.is_enabled(css("button.stay"))
  expect tab.texts(css(".wagers small")) == ["at the limit", "pay 8", "give up 8"]
}

test "once you have withdrawn, every button says that you're out" {
  tab = open_betting([2, 7, 4, 6], "rws")
  tab.click(css("button.withdraw"))
  expect tab.texts(css(".wagers small")) == List.filled(3, "you're out")
}

test "the showdown pays the winner, and the next dance takes one ante" {
  tab = open_betting([8, 2, 4, 9], "rssssss")
  tab.click(css("button.stay"))
  tab.press("x")
  expect tab.texts(css(".verdict")) == ["You take 8 chips with a score of 12"]

  // Harlequin and the Doctor have each lost 4 more, by naming wrongly.
  expect tab.texts(css(".purse")) == ["126", "118", "114", "114"] and dish(tab) == "8"
  tab.reload()
  tab.click("Next dance")
  expect tab.is_visible("Dance 2 of 7") and tab.is_visible("Harlequin is thinking…")
  expect tab.texts(css(".purse")) == ["125", "117", "113", "113"]
  expect tab.texts(css(".portrait .rank"))[0] == "?"
}

test "a tie and a walkover are called what they are" {
  (letters, verdict) = each(
    ("rswssss", "You and Harlequin tie on 9, and split 7 chips"),
    ("rwww", "Contessa takes 5 chips unopposed"),
  )
  expect open_showdown([5, 2, 9, 1], letters).texts(css(".verdict")) == [verdict]
}

test "the others play on after you withdraw, even across a reload" {
  tab = open_betting([2, 7, 4, 9], "rss")
  tab.click(css("button.withdraw"))
  tab.reload()
  expect becomes_true(1m, () => is_at_naming(tab))
  tab.press("x")
  expect tab.is_visible("Next dance")
  expect tab.texts(css(".purse"))[0] == "119"
}

test "a rival goes by what she sees, and flees a mask that she can't beat" {
  tab = open_betting([9, 2, 3, 1], "sssr")
  wait(1500ms)
  expect tab.texts(css(".wager-list li")).last() == "Contessa withdraws"
}
