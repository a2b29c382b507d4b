// Unless a test says otherwise, you wear the 2, the Contessa the 7, Harlequin the 4 and the Doctor
// the 6.
import test_tabs { BrowserTab, css, open_tab, wait }
import ./visits { is_at_naming, open_dance, open_naming, saved_dances }

with test_tabs

fn purses(tab: BrowserTab) -> Text { tab.texts(css(".purse")).join(" ") }

test "when the betting ends, the masks stay on, the pot stays on the table, and the page waits" {
  set_time_limit(2m)
  tab = open_naming([each(2, 1, 3, 5, 8, 9), 7, 4, 6], "rrrrsss")
  expect tab.texts(css(".portrait .rank")) == ["?", "7", "4", "6"]
  expect tab.texts(css(".tally")) == ["Pot 64 · Stake 16"] and purses(tab) == "104 104 104 104"
  expect tab.texts(css(".wagered")) == List.filled(4, "in for 16")
  expect tab.texts(css(".dish")) == ["Silver dish 0"]
  (shown, saved) = (tab.screen(), saved_dances(tab))
  wait(1m)
  for key in ["r", "s", "w", "n", "p", "right"] { tab.press(key) }
  expect tab.screen() == shown and saved_dances(tab) == saved
  tab.reload()
  expect tab.screen() == shown
  tab.click("Standings")
  expect tab.is_visible("No dance has finished yet.")
}

test "there is a naming even if one guest is left, and she doesn't have the pot yet" {
  tab = open_dance([2, 7, 4, 6], "rww")
  tab.press("w")
  expect is_at_naming(tab) and purses(tab) == "119 118 119 119"
  expect tab.texts(css(".wagered")) == ["out for 1", "in for 2", "out for 1", "out for 1"]
}

test "X does nothing until the betting is over" {
  tab = open_dance([2, 7, 4, 6], "rss")
  shown = tab.screen()
  tab.press("x")
  expect tab.screen() == shown
}

fn open_old_save(wagers: Str) -> BrowserTab {
  tab = open_tab("/")
  tab.store(:local, "ball", `{"dances":[{"ranks":[2,7,4,6],"wagers":[` + wagers + "]}]}")
  tab.reload()
  tab
}

fn stay_until_the_naming(tab: BrowserTab) {
  for _ in 0..40 {
    if is_at_naming(tab) { return }
    tab.press("s")
    wait(1400ms)
  }
}

test "an old save's finished dance had no naming, and the next dance has one" {
  tab = open_old_save(`"raise","raise","raise","raise","stay","stay","stay"`)
  expect tab.is_visible("Next dance") and purses(tab) == "104 168 104 104"
  tab.press("n")
  tab.reload()
  expect purses(tab) == "103 167 103 103"
  stay_until_the_naming(tab)
  tab.reload()
  expect is_at_naming(tab) and tab.is_visible("Dance 2 of 7")
}

test "an old save's unfinished dance gets a naming" {
  tab = open_old_save(`"raise","raise","raise","raise"`)
  stay_until_the_naming(tab)
  tab.reload()
  expect is_at_naming(tab) and tab.is_visible("Dance 1 of 7")
}
