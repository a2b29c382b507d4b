// Unless a test says otherwise, you wear the 2, the Contessa the 7, Harlequin the 4 and the Doctor
// the 6.
import test_tabs { css, open_tab, wait }
import ./saved { SavedDance }
import ./visits {
  add_dance, after_namings, choose_in, dish, is_whisper_off, ledger, masked, odds, open_ball,
  open_betting, open_naming, purses, saved_dances, store_ball, walkovers, whisper_switch,
}

with test_tabs

const after_three_raises = "10% 55% 3% 28% 3% 1%"

fn with_whisper(letters: Str) -> SavedDance {
  SavedDance { ..masked([2, 7, 4, 6], letters), has_whisper: true }
}

test "the switch gives its price, and you pay it once, however often you hide the odds or reload" {
  tab = open_betting([2, 7, 4, 6], "rrr")
  expect is_whisper_off(tab) and purses(tab) == "119 118 116 112"
  tab.click("Whisper me the odds for 2 chips")
  expect purses(tab) == "117 118 116 112" and dish(tab) == "2" and odds(tab) == after_three_raises
  expect tab.texts(css(".tally, .stay small")) == ["Pot 15 · Stake 8", "pay 7"]

  tab.click("Whisper me the odds (paid)")
  expect is_whisper_off(tab) and purses(tab) == "117 118 116 112"
  if each(true, false) {
    tab.click(whisper_switch())
    expect odds(tab) == after_three_raises
  }

  tab.reload()
  for it in [tab, open_tab("/")] {
    expect it.is_checked(whisper_switch()) and odds(it) == after_three_raises
    expect purses(it) == "117 118 116 112" and dish(it) == "2"
  }
}

test "it can be bought on a rival's turn, once you have withdrawn, and at the naming" {
  (letters, left) = each(("", "117"), ("rr", "117"), ("rrrw", "117"), ("rrrrsss", "102"))
  tab = open_ball([masked([2, 7, 4, 6], letters)])
  tab.click(whisper_switch())
  expect purses(tab).starts_with(left) and dish(tab) == "2" and tab.count(css(".odds")) == 6
}

test "hidden odds stay hidden as the dance goes on, and have followed the wagers" {
  tab = open_ball([with_whisper("rrrrss")])
  tab.click(whisper_switch())
  wait(3s)
  tab.click(css("button.choice", showing: "jade 2"))
  expect tab.is_visible("Name your mask, or pass") and is_whisper_off(tab)
  tab.click(whisper_switch())
  expect odds(tab) == "<1% 86% <1% 12% <1% <1%" and dish(tab) == "2"
}

test "odds that you hid don't hide those that another tab buys in a later dance, or a new ball" {
  tab = open_ball([with_whisper("rrr")])
  tab.click(whisper_switch())
  later: List<SavedDance> = each(walkovers(1) + [with_whisper("rr")], [
    SavedDance { ..with_whisper("rrr"), ranks: [9, 8, 1, 3] },
  ])
  store_ball(tab, later)
  expect tab.is_checked(whisper_switch()) and tab.count(css(".odds")) == 6
}

test "a tab that hasn't heard of the purchase doesn't pay again" {
  tab = open_betting([2, 7, 4, 6], "rrr")
  store_ball(tab, [with_whisper("rrr")], is_heard: false)
  tab.click(whisper_switch())
  expect purses(tab) == "117 118 116 112" and dish(tab) == "2" and odds(tab) == after_three_raises
}

test "a tab that has missed the next dance buys nothing in it, and shows no odds" {
  tab = open_betting([2, 7, 4, 6], "rrr")
  later = walkovers(1) + [masked([2, 7, 4, 6], "rr")]
  store_ball(tab, later, is_heard: false)
  tab.click(whisper_switch())
  expect saved_dances(tab) == later and is_whisper_off(tab)
}

test "buying it doesn't put off a rival's wager" {
  tab = open_betting([2, 7, 4, 6], "r")
  wait(1s)
  tab.click(whisper_switch())
  wait(250ms)
  expect saved_dances(tab)[0].wagers.size == 1
  wait(100ms)
  expect saved_dances(tab)[0].wagers.size == 2 and saved_dances(tab)[0].has_whisper
}

// Four of these leave you just 16 for each dance to come.
fn costly_dances() -> List<SavedDance> { after_namings(List.filled(4, with_whisper("rrrrsss"))) }

test "if a wager may need the 2 chips, the switch says so and sells nothing, until you withdraw" {
  tab = open_ball(costly_dances() + [masked([2, 7, 4, 6], "rrr")])
  expect tab.texts(css("label small")) == ["You must keep 47 for the wagers to come."]
  tab.click(css("label"))
  expect tab.is_disabled(whisper_switch())
    and is_whisper_off(tab)
    and purses(tab).starts_with("47 ")
  tab.press("w")
  tab.click("Whisper me the odds for 2 chips")
  expect tab.count(css(".odds")) == 6 and purses(tab).starts_with("45 ")
}

test "at the last naming, you're short of a whisper only if you haven't the 2 chips" {
  lost = masked([2, 7, 4, 6], "rrrrsss")
  tab = open_ball(after_namings(costly_dances() + [lost, lost]) + [lost])
  tab.click(css("label"))
  expect tab.texts(css("label small")) == ["You have only 0."] and is_whisper_off(tab)
}

const receipt = "You paid 2 chips into the dish for the whisper."

test "the whisper's chips are shared out with the dish, and the next dance begins without it" {
  (tab, other) = (open_ball([with_whisper("rrrrsss")]), open_tab("/"))
  expect purses(tab) == "102 104 104 104" and odds(tab) == "<1% 86% <1% 12% <1% <1%"
  choose_in(tab, "jade 2", "m")
  expect purses(tab) == "105 168 107 100" and tab.is_visible(receipt)
  expect tab.has_text(css(".shares"), "You and Harlequin take 7 each from the dish of 14.")
  tab.press("right")
  expect tab.is_visible("Before any wager")
    and purses(tab) == "117 119 119 119"
    and dish(tab) == "2"
  tab.press("n")
  for it in [tab, other] {
    expect is_whisper_off(it) and it.is_visible("Whisper me the odds for 2 chips")
    expect purses(it).starts_with("104 ") and dish(it) == "0"
  }

  expect ledger(tab) == ["1", "jade 2 ✓", "-15", "+48", "-13", "-20"]
}

test "if you withdraw, buy it at the naming and pass, the rivals who are right share its chips" {
  tab = open_naming([2, 7, 4, 6], "rwrww")
  tab.click(whisper_switch())
  expect tab.texts(css(".odds"))[1] == "44%"
  tab.press("x")
  expect purses(tab) == "117 114 122 127" and tab.is_visible(receipt)
  expect tab.has_text(css(".shares"), "Harlequin and Doctor take 7 each from the dish of 14.")
}

test "seven whispers stay in the dish until its last split, if nobody names rightly" {
  set_time_limit(2m)
  tab = open_naming([2, 7, 4, 6], "www")
  for number in 1..=7 {
    if number > 1 {
      expect dish(tab) == "{10 * (number - 1)}"
      add_dance(tab, [2, 7, 4, 6], "www")
    }

    wait(1020ms)
    tab.click("Whisper me the odds for 2 chips")
    tab.press("x")
  }

  expect tab.texts(css(".shares")) == [
    "Nobody named rightly. The dish's last 70 chips are split: You 17, Contessa 17, Harlequin 18, Doctor 18.",
  ]
  expect purses(tab) == "124 138 111 107" and dish(tab) == "0"
}
