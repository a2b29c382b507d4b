// Every save that a release has written still opens. The other tests write their saves with today's
// code, which would hide a change of format, so those that pin it are written out by hand.
import json
import test_tabs { BrowserTab, TabStorageArea, css, open_tab, wait }
import ./helpers { wagers_of }
import ./pointers { click_middle, is_in_window }
import ./saved { SavedBall, SavedDance }
import ./visits {
  choose_in, dish, is_at_naming, is_whisper_off, ledger, masked, open_ball, purses, saved_dances,
  saved_text, stay_until_the_naming, store_text,
}

with test_tabs

test "a save still opens as the page has always written it" {
  tab = open_tab("/")
  first = `{"ranks":[2,7,4,6],"wagers":["raise","withdraw","withdraw","withdraw"],"guess":2}`
  second = `{"ranks":[5,2,9,1],"wagers":["stay","raise"]}`
  tab.store(:local, "ball", `{"dances":[` + first + "," + second + "]}")
  tab.reload()
  expect tab.texts(css(".wager-list li")) == ["Harlequin stays at 1", "Doctor raises to 2"]
  tab.click("Standings")
  expect tab.texts(css("tbody :is(th, td)")).join(" ") == "1 jade 2 ✓ -1 +3 -1 -1"
}

fn open_old_save(wagers: Str) -> BrowserTab {
  tab = open_tab("/")
  tab.store(:local, "ball", `{"dances":[{"ranks":[2,7,4,6],"wagers":[` + wagers + "]}]}")
  tab.reload()
  tab
}

test "an old save's finished dance had no naming, and the next dance has one" {
  tab = open_old_save(`"raise","raise","raise","raise","stay","stay","stay"`)
  expect tab.is_visible("Next dance") and purses(tab) == "104 168 104 104"
  tab.press("n")
  tab.reload()
  expect purses(tab) == "103 167 103 103"
  stay_until_the_naming(tab)
  tab.reload()
  expect is_at_naming(tab) and tab.is_visible("Dance 2 of 7")
}

test "an old save's unfinished dance gets a naming" {
  tab = open_old_save(`"raise","raise","raise","raise"`)
  stay_until_the_naming(tab)
  tab.reload()
  expect is_at_naming(tab) and tab.is_visible("Dance 1 of 7")
}

// A dance as the first version saved it, before there were namings.
fn old_dance(take ranks: List<Int>, letters: Str) -> SavedDance {
  SavedDance { ranks, wagers: wagers_of(letters), naming: :not_held }
}

test "a dance from before there were namings shows none, and an empty dish" {
  tab = open_ball([old_dance([2, 7, 4, 6], "rrrrsss")])
  expect tab.is_visible(css(".verdict"))
    and tab.count(css(".naming-result, .own-naming")) == 0
    and dish(tab) == "0"
}

test "its pot is paid and its replay plays as in any other dance" {
  tab = open_ball([old_dance([5, 2, 9, 1], "rswssss")])
  expect tab.texts(css(".verdict")) == ["You and Harlequin tie on 9, and split 7 chips"]
  expect tab.texts(css(".wagered")) == ["takes 3", "loses 2", "takes 4", "out for 1"]
  expect purses(tab) == "121 118 122 119" and tab.count(css(".coin")) == 7
  wait(4s)
  expect tab.texts(css(".chance")) == List.filled(24, "17") and purses(tab) == "119 119 119 119"
  wait(1m)
  expect tab.is_visible("7 of 7") and purses(tab) == "121 118 122 119"
}

test "its showdown fits a narrow window, with Next dance in reach and no room left for namings" {
  set_time_limit(2m)
  (width, height) = each((360, 640), (390, 800), (820, 1100), (1080, 1100))
  tab = open_ball([old_dance([2, 7, 4, 6], "rrrrsss")])
  tab.resize(width, height)
  (panel, last) = (tab.bounding_box(css(".result")), tab.bounding_box(css(".own-mask")))
  expect panel.y + panel.height - (last.y + last.height) < 20.0
  expect not tab.overflows_horizontally(css("html"))
  button = tab.bounding_box("Next dance")
  expect is_in_window(button, width, height)
  click_middle(tab, button)
  expect tab.is_visible("Dance 2 of 7")
}

test "such dances are in the standings, and are saved again as they were" {
  earlier: List<SavedDance> = [
    SavedDance { ..old_dance([5, 2, 9, 1], "rswssss"), guess: 5 },
    SavedDance { ..old_dance([8, 2, 4, 9], "wwrw"), guess: 7 },
  ]
  tab = open_ball(earlier + [old_dance([3, 4, 5, 6], "r")])
  tab.click(css("button.choice", showing: "jade 2"))
  expect saved_dances(tab) == earlier + [SavedDance { ..masked([3, 4, 5, 6], "r"), guess: 2 }]
  expect ledger(tab).join(" ") == "1 jade 5 ✓ +1 -2 +2 -1 2 jade 8 +3 -1 -1 -1"
  expect tab.texts(css(".standing")) == ["You 123", "Harlequin 120", "Contessa 116", "Doctor 116"]
}

test "a night of them goes to the richest" {
  (last, said) = each(
    ("wsww", "You win the night"),
    ("wwsw", "Contessa wins the night"),
    ("www", "You, Contessa and Harlequin share the night"),
  )
  tab = open_ball(List.filled(6, old_dance([1, 2, 3, 4], "www")) + [old_dance([1, 2, 3, 4], last)])
  tab.click("See who won the night")
  expect tab.texts(css(".headline")) == [said]
}

test "nothing that a restless player does breaks an old showdown" {
  set_time_limit(2m)
  open_ball([old_dance([2, 7, 4, 6], "rsrwrss")]).run_random_steps(80)
}

const walkover = `{"ranks":[2,7,4,6],"wagers":["withdraw","withdraw","withdraw"],"guess":2,`

test "a save with namings still opens, and is written back in today's version" {
  tab = open_tab("/")
  (named, awaited) = (`"naming":{"made":[2,null,9,1]}},`, `"naming":"awaited"}]}`)
  tab.store(:local, "ball", `{"stet_version":2,"dances":[` + walkover + named + walkover + awaited)
  tab.reload()
  expect tab.texts(css(".purse")) == ["130", "118", "114", "114"]
  tab.press("x")
  (dance, passed) = (walkover + `"has_whisper":false,`, `"naming":{"made":[null,null,9,1]}}]}`)
  expect saved_text(tab) == `{"stet_version":3,"dances":[` + dance + named + dance + passed
}

test "an earlier save's showdown is as it stood, and says nothing of a whisper" {
  tab = open_tab("/")
  wagers = `"wagers":["raise","raise","raise","raise","stay","stay","stay"]`
  dance = `{"ranks":[2,7,4,6],` + wagers + `,"guess":2,"naming":{"made":[2,null,4,3]}}`
  tab.store(:local, "ball", `{"stet_version":2,"dances":[` + dance + "]}")
  tab.reload()
  expect purses(tab) == "106 168 106 100" and not tab.screen().lower_ascii().contains("whisper")
}

test "an earlier save that stopped after three raises opens with no whisper" {
  tab = open_tab("/")
  dance = `{"ranks":[2,7,4,6],"wagers":["raise","raise","raise"],"guess":null,"naming":"awaited"}`
  tab.store(:local, "ball", `{"stet_version":2,"dances":[` + dance + "]}")
  tab.reload()
  expect is_whisper_off(tab) and purses(tab) == "119 118 116 112" and dish(tab) == "0"
}

test "a save with a whisper still opens, in either place that it has been kept" {
  tab = open_tab("/")
  start = `{"stet_version":3,"dances":[` + walkover + `"has_whisper":true,"naming":`
  tab.store(each(TabStorageArea.local, :unsent), "ball", start + `"awaited"}]}`)
  tab.reload()
  expect tab.texts(css(".purse, .dish b")) == ["117", "119", "119", "119", "2"]
  tab.press("x")
  expect saved_text(tab) == start + `{"made":[null,null,9,1]}}]}`
}

// Earlier releases saved the ball in :local, and a tab that's left open from one still does.
fn save_in_old_tab(tab: BrowserTab, take dance: SavedDance, is_heard: Bool = true) {
  tab.store(:local, "ball", json.encode(SavedBall { dances: [dance] }), is_heard: is_heard)
}

fn open_earlier_naming() -> BrowserTab {
  tab = open_tab("/")
  save_in_old_tab(tab, masked([2, 7, 4, 6], "rrrrsss"))
  tab.reload()
  expect is_at_naming(tab)
  tab
}

test "the last release's showdown opens as it stood, and doesn't come back once you've gone on" {
  tab = open_tab("/")
  wagers = `"wagers":["raise","raise","raise","raise","stay","stay","stay"]`
  choices = `"guess":2,"has_whisper":true,"naming":{"made":[2,null,4,3]}`
  dance = `{"ranks":[2,7,4,6],` + wagers + "," + choices + "}"
  tab.store(:local, "ball", `{"stet_version":3,"dances":[` + dance + "]}")
  tab.reload()
  expect tab.is_visible("The showdown") and purses(tab) == "105 168 107 100"
  tab.click("Next dance")
  (masks, saved) = (tab.texts(css(".guest .rank")), saved_dances(tab))
  tab.reload()
  expect tab.is_visible("Dance 2 of 7") and tab.texts(css(".guest .rank")) == masks
  expect saved.size == 2 and saved_dances(tab) == saved
}

test "an old tab can't undo a naming that was made here, whatever it saves" {
  tab = open_earlier_naming()
  tab.press("x")
  later = each(
    SavedDance { ..masked([2, 7, 4, 6], "rrrrsss"), guess: 2 },
    SavedDance {
      ..saved_dances(tab)[0],
      guess: 2,
      naming: :made([some(2), none, some(4), some(3)]),
    },
    masked([9, 8, 1, 3], "rss"),
  )
  save_in_old_tab(tab, later, is_heard: each(true, false))
  for it in [tab, open_tab("/")] { expect purses(it) == "104 168 108 100" }
  wait(1s)
  tab.click("Next dance")
  expect tab.is_visible("Dance 2 of 7") and purses(tab) == "103 167 107 99"
}

test "until this page has saved, a naming that's made in an old tab stands, even unheard" {
  (tab, is_heard) = (open_earlier_naming(), each(true, false))
  passed = SavedDance {
    ..masked([2, 7, 4, 6], "rrrrsss"),
    naming: :made([none, none, some(4), some(3)]),
  }

  save_in_old_tab(tab, passed, is_heard: is_heard)
  if not is_heard { choose_in(tab, "jade 2", "m") }
  expect purses(tab) == "104 168 108 100"
}

test "a damaged save doesn't bring back the earlier release's" {
  tab = open_earlier_naming()
  tab.press("x")
  store_text(tab, each("not JSON", `{"stet_version":3,"dances":[]}`))
  tab.reload()
  expect tab.is_visible("Join the ball")
}
