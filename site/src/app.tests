import test_tabs { css, open_tab }
import ./visits { open_dance }

with test_tabs

test "every mask shows but your own" {
  expect open_dance([1, 7, 8, 9], "").texts(css(".portrait .rank")) == ["?", "7", "8", "9"]
}

test "joining the ball keeps the masks, and so does a reload" {
  tab = open_tab("/")
  ranks = tab.texts(css(".portrait .rank"))
  tab.click("Join the ball")
  tab.reload()
  expect not tab.is_visible("Join the ball") and tab.texts(css(".portrait .rank")) == ranks
}

test "a damaged save gives a fresh invitation" {
  tab = open_dance([1, 1, 8, 9], "")
  expect tab.is_visible("Join the ball")
  tab.store(:local, "ball", "not JSON")
  tab.reload()
  expect tab.is_visible("Join the ball")
}

test "the table shows each guest's score, wagers and purse" {
  tab = open_dance([2, 7, 4, 9], "rwr")
  expect tab.texts(css(".score")) == ["?", "7 + 4 = 11", "4 + 4 = 8", "9 or 13"]
  expect tab.texts(css(".wagered")) == ["in for 1", "in for 2", "out for 1", "in for 4"]
  expect tab.texts(css(".purse")) == ["119", "118", "119", "116"]
  expect tab.count(css(".coin")) == 8
}

test "a tie splits the chips on the table, down to the odd one" {
  tab = open_dance([5, 2, 9, 1], "rswssss")
  expect tab.texts(css(".portrait .rank")) == ["5", "2", "9", "1"]
  expect tab.texts(css(".score")) == ["5 + 4 = 9", "2 + 4 = 6", "9", "1"]
  expect tab.texts(css(".wagered")) == ["takes 3", "loses 2", "takes 4", "out for 1"]
  expect tab.texts(css(".purse")) == ["121", "118", "122", "119"]
  expect tab.count(css(".coin")) == 7
}
