import test_tabs { TabStorageArea, css, open_tab, wait }
import ./visits { open_dance }

with test_tabs

test "every mask shows but your own" {
  expect open_dance([1, 7, 8, 9], "").texts(css(".portrait .rank")) == ["?", "7", "8", "9"]
}

test "joining the ball keeps the masks, and so does a reload" {
  tab = open_tab("/")
  ranks = tab.texts(css(".portrait .rank"))
  tab.click("Join the ball")
  tab.reload()
  expect not tab.is_visible("Join the ball") and tab.texts(css(".portrait .rank")) == ranks
}

test "a damaged save gives a fresh invitation" {
  tab = open_dance([1, 1, 8, 9], "")
  expect tab.is_visible("Join the ball")
  tab.store(:unsent, "ball", "not JSON")
  tab.reload()
  expect tab.is_visible("Join the ball")
}

test "the table shows each guest's score, wagers and purse" {
  tab = open_dance([2, 7, 4, 9], "rwr")
  expect tab.texts(css(".score")) == ["?", "7 + 4 = 11", "4 + 4 = 8", "9 or 13"]
  expect tab.texts(css(".wagered")) == ["in for 1", "in for 2", "out for 1", "in for 4"]
  expect tab.texts(css(".purse")) == ["119", "118", "119", "116"]
  expect tab.count(css(".coin")) == 8
}

test "a tie splits the chips on the table, down to the odd one" {
  tab = open_dance([5, 2, 9, 1], "rswssss")
  expect tab.texts(css(".portrait .rank")) == ["5", "2", "9", "1"]
  expect tab.texts(css(".score")) == ["5 + 4 = 9", "2 + 4 = 6", "9", "1"]
  expect tab.texts(css(".wagered")) == ["takes 3", "loses 2", "takes 4", "out for 1"]
  expect tab.texts(css(".purse")) == ["121", "118", "122", "119"]
  expect tab.count(css(".coin")) == 7
}

test "the betting, the replay and the standings fit a phone" {
  tab = open_dance([2, 7, 4, 6], each("rsr", "rsrwrss"))
  tab.resize(360, 740)
  tab.press("right")
  expect not tab.overflows_horizontally(css("html"))
  tab.click("Standings")
  expect not tab.overflows_horizontally(css("dialog"))
  expect tab.bounding_box(css("table")).width <= tab.bounding_box(css(".podium")).width
}

test "the wagers can be reached without scrolling" {
  (width, height) = each((360, 640), (1366, 650))
  tab = open_dance([2, 7, 4, 6], "rsr")
  tab.resize(width, height)
  buttons = tab.bounding_box(css(".wagers"))
  expect buttons.y + buttons.height <= F64(height)
}

test "so can the replay's controls, and the dish is in view too" {
  (width, height) = each((360, 640), (1366, 650))
  tab = open_dance([2, 7, 4, 6], "rrrrsss")
  tab.resize(width, height)
  for _ in 0..2 { tab.press("right") }
  controls = tab.bounding_box(css(".transport"))
  expect controls.y + controls.height <= F64(height)
  expect 0.0 < tab.bounding_box(css(".dish")).y < controls.y
}

test "on a phone, the next dance brings the guests back into view" {
  tab = open_dance([2, 7, 4, 6], "rwww")
  tab.resize(360, 640)
  tab.click(css(".chart"))
  expect tab.bounding_box(css("h1")).y < 0.0
  tab.click("Next dance")
  expect tab.bounding_box(css("h1")).y >= 0.0
}

test "the chips slide over to the winner" {
  tab = open_dance([2, 7, 4, 6], "rww")
  tab.click(css("button.withdraw"))
  tab.press("x")
  wait(2s)
  card = tab.bounding_box(css(".place", showing: "Contessa"))
  coins = tab.bounding_boxes(css(".coin"))
  expect coins.size == 5 and coins.all(coin => card.x < coin.x < card.x + card.width)
}

// The other tests write their saves with today's code, which would hide a change of format.
test "a save still opens as the page has always written it" {
  tab = open_tab("/")
  first = `{"ranks":[2,7,4,6],"wagers":["raise","withdraw","withdraw","withdraw"],"guess":2}`
  second = `{"ranks":[5,2,9,1],"wagers":["stay","raise"]}`
  tab.store(:local, "ball", `{"dances":[` + first + "," + second + "]}")
  tab.reload()
  expect tab.texts(css(".wager-list li")) == ["Harlequin stays at 1", "Doctor raises to 2"]
  tab.click("Standings")
  expect tab.texts(css("tbody :is(th, td)")).join(" ") == "1 jade 2 ✓ -1 +3 -1 -1"
}

const walkover = `{"ranks":[2,7,4,6],"wagers":["withdraw","withdraw","withdraw"],"guess":2,`

test "so does a save with namings, and it's written with a version that an older page won't touch" {
  tab = open_tab("/")
  (named, awaited) = (`"naming":{"made":[2,null,9,1]}},`, `"naming":"awaited"}]}`)
  tab.store(:local, "ball", `{"stet_version":2,"dances":[` + walkover + named + walkover + awaited)
  tab.reload()
  expect tab.texts(css(".purse")) == ["130", "118", "114", "114"]
  tab.press("x")
  (dance, passed) = (walkover + `"has_whisper":false,`, `"naming":{"made":[null,null,9,1]}}]}`)
  expect tab.stored(:unsent, "ball")
    == `{"stet_version":3,"dances":[` + dance + named + dance + passed
}

test "so does a save with a whisper, in either place that it has been kept" {
  tab = open_tab("/")
  start = `{"stet_version":3,"dances":[` + walkover + `"has_whisper":true,"naming":`
  tab.store(each(TabStorageArea.local, :unsent), "ball", start + `"awaited"}]}`)
  tab.reload()
  expect tab.texts(css(".purse, .dish b")) == ["117", "119", "119", "119", "2"]
  tab.press("x")
  expect tab.stored(:unsent, "ball") == start + `{"made":[null,null,9,1]}}]}`
}
