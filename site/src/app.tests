import test_tabs { css, open_tab }
import ./visits { open_dance }

with test_tabs

test "every mask shows but your own" {
  expect open_dance([1, 7, 8, 9], "").texts(css(".portrait .rank")) == ["?", "7", "8", "9"]
}

test "joining the ball keeps the masks, and so does a reload" {
  tab = open_tab("/")
  ranks = tab.texts(css(".portrait .rank"))
  tab.click("Join the ball")
  tab.reload()
  expect not tab.is_visible("Join the ball") and tab.texts(css(".portrait .rank")) == ranks
}

test "a damaged save gives a fresh invitation" {
  tab = open_dance([1, 1, 8, 9], "")
  expect tab.is_visible("Join the ball")
  tab.store(:local, "ball", "not JSON")
  tab.reload()
  expect tab.is_visible("Join the ball")
}
