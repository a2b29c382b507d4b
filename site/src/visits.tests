// Helpers for the page tests.
import json
import test_tabs { BrowserTab, becomes_true, css, open_tab }
import ./helpers { wagers_of }
import ./host { Choice }
import ./saved { SavedBall, SavedDance }

// A dance after these wagers, with the masks still on. If the wagers end the betting, it's at its
// naming. The ranks are in the order of the seats: you, the Contessa, Harlequin and the Doctor.
pub fn masked(take ranks: List<Int>, letters: Str) -> SavedDance {
  SavedDance { ranks, wagers: wagers_of(letters), naming: :awaited }
}

// The ball's dances so far, with each naming held that hasn't been. You make this choice every
// time, and the rivals choose as they do on the page.
pub fn after_namings(dances: [SavedDance], choice: Choice = :pass) -> List<SavedDance> {
  var finished = List<SavedDance>()
  for dance in dances {
    var ball = SavedBall { dances: finished + [dance] }.restore() else panic("that can't be played")
    expect ball.dance.is_over() or host.hold_naming(edit ball, choice)
    finished = SavedBall.from(ball).dances
  }

  finished
}

// A ball's first dances, finished as quickly as can be. The Doctor empties the dish in each.
pub fn walkovers(count: Size) -> List<SavedDance> {
  after_namings(List.filled(count, masked([1, 2, 3, 4], "www")))
}

// Saves as another tab would. Unless it `is_heard`, this tab finds out only when it next saves.
pub fn store_ball(tab: BrowserTab, take dances: List<SavedDance>, is_heard: Bool = true) {
  store_text(tab, json.encode(SavedBall { dances }), is_heard: is_heard)
}

pub fn store_text(tab: BrowserTab, text: Str?, is_heard: Bool = true) {
  tab.store(:unsent, "ball", text, is_heard: is_heard)
}

pub fn saved_text(tab: BrowserTab) -> Text? { tab.stored(:unsent, "ball") }

pub fn open_ball(take dances: List<SavedDance>) -> BrowserTab {
  tab = open_tab("/")
  store_ball(tab, dances)
  tab.reload()
  tab
}

// These open the first dance, in which the Contessa speaks first, after the wagers that are given.
pub fn open_betting(take ranks: List<Int>, letters: Str) -> BrowserTab {
  tab = open_ball([masked(ranks, letters)])
  expect tab.is_visible(css(".wagers"))
  tab
}

pub fn open_naming(take ranks: List<Int>, letters: Str) -> BrowserTab {
  tab = open_ball([masked(ranks, letters)])
  expect is_at_naming(tab)
  tab
}

// You have passed the naming.
pub fn open_showdown(take ranks: List<Int>, letters: Str) -> BrowserTab {
  open_ball(after_namings([masked(ranks, letters)]))
}

// Has the tab hear of its own ball, with one more dance, whose masks are still on.
pub fn add_dance(tab: BrowserTab, take ranks: List<Int>, letters: Str) {
  dances = saved_dances(tab) + [masked(ranks, letters)]
  store_ball(tab, dances)
}

// Tries on a mask such as the "jade 2", and presses M to name it or X to pass.
pub fn choose_in(tab: BrowserTab, mask: Str, key: Str) {
  tab.click(css("button.choice", showing: mask))
  tab.press(key)
}

pub fn stay_until_the_naming(tab: BrowserTab) {
  loop {
    expect becomes_true(1m, () => tab.is_visible("Your wager") or is_at_naming(tab))
    if is_at_naming(tab) { return }
    tab.click(css("button.stay"))
  }
}

pub fn purses(tab: BrowserTab) -> Text { tab.texts(css(".purse")).join(" ") }
pub fn dish(tab: BrowserTab) -> Text { tab.texts(css(".dish b")).join(" ") }

pub fn is_at_naming(tab: BrowserTab) -> Bool { tab.is_visible(css("button.pass")) }

// What the page has saved, which includes the masks that it doesn't show.
pub fn saved_dances(tab: BrowserTab) -> List<SavedDance> {
  text = saved_text(tab) else return []
  (json.try_decode<SavedBall>(text) else panic("the save can't be read")).dances
}

pub fn whisper_switch() -> Text { css("input[role=switch]") }
pub fn odds(tab: BrowserTab) -> Text { tab.texts(css(".odds")).join(" ") }

pub fn is_whisper_off(tab: BrowserTab) -> Bool {
  not tab.is_checked(whisper_switch()) and odds(tab) == ""
}

// Opens the standings, and gives each cell of their table.
pub fn ledger(tab: BrowserTab) -> List<Text> {
  tab.click("Standings")
  tab.texts(css("dialog tbody :is(th, td)"))
}
