import test_tabs { css, open_tab, wait }
import ./visits { open_betting, open_showdown, purses }

with test_tabs

test "every mask shows but your own" {
  expect open_betting([1, 7, 8, 9], "").texts(css(".portrait .rank")) == ["?", "7", "8", "9"]
}

test "joining the ball keeps the masks, and so does a reload" {
  tab = open_tab("/")
  ranks = tab.texts(css(".portrait .rank"))
  tab.click("Join the ball")
  tab.reload()
  expect not tab.is_visible("Join the ball") and tab.texts(css(".portrait .rank")) == ranks
}

test "the table shows each guest's score, wagers and purse" {
  tab = open_betting([2, 7, 4, 9], "rwr")
  expect tab.texts(css(".score")) == ["?", "7 + 4 = 11", "4 + 4 = 8", "9 or 13"]
  expect tab.texts(css(".wagered")) == ["in for 1", "in for 2", "out for 1", "in for 4"]
  expect tab.texts(css(".purse")) == ["119", "118", "119", "116"]
  expect tab.count(css(".coin")) == 8
}

test "a tie splits the chips on the table, down to the odd one" {
  tab = open_showdown([5, 2, 9, 1], "rswssss")
  expect tab.texts(css(".portrait .rank")) == ["5", "2", "9", "1"]
  expect tab.texts(css(".score")) == ["5 + 4 = 9", "2 + 4 = 6", "9", "1"]
  expect tab.texts(css(".wagered")) == ["takes 3", "loses 2", "takes 4", "out for 1"]
  expect tab.count(css(".coin")) == 7

  // Harlequin has also won the Doctor's 4 chips, by naming rightly.
  expect purses(tab) == "121 118 126 115"
}

test "the betting, the replay and the standings fit a phone" {
  tab = if each(true, false) {
    open_betting([2, 7, 4, 6], "rsr")
  } else {
    open_showdown([2, 7, 4, 6], "rsrwrss")
  }

  tab.resize(360, 740)
  tab.press("right")
  expect not tab.overflows_horizontally(css("html"))
  tab.click("Standings")
  expect not tab.overflows_horizontally(css("dialog"))
  expect tab.bounding_box(css("dialog table")).width <= tab.bounding_box(css(".podium")).width
}

test "the wagers can be reached without scrolling" {
  (width, height) = each((360, 640), (1366, 650))
  tab = open_betting([2, 7, 4, 6], "rsr")
  tab.resize(width, height)
  buttons = tab.bounding_box(css(".wagers"))
  expect buttons.y + buttons.height <= F64(height)
}

test "so can the replay's controls, and the dish is in view too" {
  (width, height) = each((360, 640), (1366, 650))
  tab = open_showdown([2, 7, 4, 6], "rrrrsss")
  tab.resize(width, height)
  for _ in 0..2 { tab.press("right") }
  controls = tab.bounding_box(css(".transport"))
  expect controls.y + controls.height <= F64(height)
  expect 0.0 < tab.bounding_box(css(".dish")).y < controls.y
}

test "on a phone, the next dance brings the guests back into view" {
  tab = open_showdown([2, 7, 4, 6], "rwww")
  tab.resize(360, 640)
  tab.click(css(".chart"))
  expect tab.bounding_box(css("h1")).y < 0.0
  tab.click("Next dance")
  expect tab.bounding_box(css("h1")).y >= 0.0
}

test "the chips slide over to the winner" {
  tab = open_betting([2, 7, 4, 6], "rww")
  tab.click(css("button.withdraw"))
  tab.press("x")
  wait(2s)
  card = tab.bounding_box(css(".place", showing: "Contessa"))
  coins = tab.bounding_boxes(css(".coin"))
  expect coins.size == 5 and coins.all(coin => card.x < coin.x < card.x + card.width)
}
