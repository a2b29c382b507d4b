// Earlier releases saved the ball in :local, and a tab that's left open from one still does.
import json
import test_tabs { BrowserTab, css, open_tab, wait }
import ./saved { SavedBall, SavedDance }
import ./visits { awaiting, choose_in, is_at_naming, purses, saved_dances }

with test_tabs

fn save_in_old_tab(tab: BrowserTab, take dance: SavedDance, is_heard: Bool = true) {
  tab.store(:local, "ball", json.encode(SavedBall { dances: [dance] }), is_heard: is_heard)
}

fn open_earlier_naming() -> BrowserTab {
  tab = open_tab("/")
  save_in_old_tab(tab, awaiting([2, 7, 4, 6], "rrrrsss"))
  tab.reload()
  expect is_at_naming(tab)
  tab
}

test "the last release's showdown opens as it stood, and doesn't come back once you've gone on" {
  tab = open_tab("/")
  wagers = `"wagers":["raise","raise","raise","raise","stay","stay","stay"]`
  choices = `"guess":2,"has_whisper":true,"naming":{"made":[2,null,4,3]}`
  dance = `{"ranks":[2,7,4,6],` + wagers + "," + choices + "}"
  tab.store(:local, "ball", `{"stet_version":3,"dances":[` + dance + "]}")
  tab.reload()
  expect tab.is_visible("The showdown") and purses(tab) == "105 168 107 100"
  tab.click("Next dance")
  (masks, saved) = (tab.texts(css(".guest .rank")), saved_dances(tab))
  tab.reload()
  expect tab.is_visible("Dance 2 of 7") and tab.texts(css(".guest .rank")) == masks
  expect saved.size == 2 and saved_dances(tab) == saved
}

test "an old tab can't undo a naming that was made here, whatever it saves" {
  tab = open_earlier_naming()
  tab.press("x")
  later = each(
    SavedDance { ..awaiting([2, 7, 4, 6], "rrrrsss"), guess: 2 },
    SavedDance {
      ..saved_dances(tab)[0],
      guess: 2,
      naming: :made([some(2), none, some(4), some(3)]),
    },
    awaiting([9, 8, 1, 3], "rss"),
  )
  save_in_old_tab(tab, later, is_heard: each(true, false))
  for it in [tab, open_tab("/")] { expect purses(it) == "104 168 108 100" }
  wait(1s)
  tab.click("Next dance")
  expect tab.is_visible("Dance 2 of 7") and purses(tab) == "103 167 107 99"
}

test "until this page has saved, a naming that's made in an old tab stands, even unheard" {
  (tab, is_heard) = (open_earlier_naming(), each(true, false))
  passed = SavedDance {
    ..awaiting([2, 7, 4, 6], "rrrrsss"),
    naming: :made([none, none, some(4), some(3)]),
  }

  save_in_old_tab(tab, passed, is_heard: is_heard)
  if not is_heard { choose_in(tab, "jade 2", "m") }
  expect purses(tab) == "104 168 108 100"
}

test "a damaged save doesn't bring back the earlier release's" {
  tab = open_earlier_naming()
  tab.press("x")
  tab.store(:unsent, "ball", each("not JSON", `{"stet_version":3,"dances":[]}`))
  tab.reload()
  expect tab.is_visible("Join the ball")
}
