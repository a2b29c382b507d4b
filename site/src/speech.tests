import test_tabs { css }
import ./visits { open_betting }

with test_tabs

test "each rival has a remark to go with a raise" {
  expect open_betting([2, 7, 4, 6], "rrr").texts(css(".speech i"))
    == ["How very plain you all look.", "Oh, your poor faces!", "Quod erat demonstrandum."]
}

test "a stay and a withdrawal have remarks too, but a phone shows only the wager" {
  tab = open_betting([2, 7, 4, 6], "rws")
  tab.press("w")
  expect tab.is_visible("Exit, tumbling.") and tab.is_visible("I require more data.")
  tab.resize(360, 640)
  expect tab.texts(css(".speech i")).is_empty() and tab.is_visible("Stay at 2")
}
