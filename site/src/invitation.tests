import test_tabs { css, open_tab }
import ./visits { saved_dances, saved_text }

with test_tabs

test "at the invitation, no key of the game changes or saves anything" {
  tab = open_tab("/")
  shown = tab.screen()
  for key in ["r", "s", "w", "m", "x", "n", "p", "right"] {
    tab.press(key)
    expect tab.screen() == shown and saved_text(tab) is none
  }
}

test "the ? key opens the rules, and Escape leaves the invitation as it was" {
  tab = open_tab("/")
  shown = tab.screen()
  tab.press("?")
  expect tab.is_visible("The rules of the ball")
  tab.press("escape")
  expect tab.screen() == shown and saved_text(tab) is none
}

test "starting a new ball from the invitation begins the first dance without asking" {
  tab = open_tab("/")
  tab.click("Standings")
  tab.click("Start a new ball")
  expect not tab.is_visible(css("dialog")) and saved_dances(tab).size == 1
  expect tab.is_visible("Dance 1 of 7") and tab.is_visible("Contessa is thinking…")
}
