// The showdown takes the place of the masks, perhaps just as the player reaches for one.
import test_tabs { BoundingBox, BrowserTab, becomes_true, css, wait }
import ./visits { open_dance, saved_dances }

with test_tabs

// Clicks at a point of the window, whatever is there by now.
fn click_at(tab: BrowserTab, x: F64, y: F64) {
  page = tab.bounding_box(css("html"))
  tab.point_at(css("html"), x - page.x, y - page.y)
  tab.pointer_down()
  tab.pointer_up()
}

fn click_middle(tab: BrowserTab, box: BoundingBox) {
  click_at(tab, box.x + box.width / 2.0, box.y + box.height / 2.0)
}

fn wait_for_showdown(tab: BrowserTab) {
  expect becomes_true(2s, () => tab.is_visible(css(".verdict")))
}

test "a click that's meant for the jade 2, just after the Doctor ends the dance, skips nothing" {
  tab = open_dance([2, 7, 4, 6], "rrrrss")
  jade_2 = tab.bounding_box(css("button.choice", showing: "jade 2"))
  wait_for_showdown(tab)
  wait(300ms)
  click_middle(tab, jade_2)
  expect tab.is_visible("Dance 1 of 7") and saved_dances(tab).size == 1
  wait(7s)
  expect tab.is_visible("1 of 7")
}

test "two seconds after the showdown, one click goes on, even after one that came too soon" {
  tab = open_dance([2, 7, 4, 6], "rrrrss")
  jade_2 = tab.bounding_box(css("button.choice", showing: "jade 2"))
  wait_for_showdown(tab)
  wait(300ms)
  click_middle(tab, jade_2)
  wait(1700ms)
  click_middle(tab, tab.bounding_box("Next dance"))
  expect tab.is_visible("Dance 2 of 7")
}

test "the N key goes on at once" {
  tab = open_dance([2, 7, 4, 6], "rrrrss")
  wait_for_showdown(tab)
  wait(each(0ms, 300ms))
  tab.press("n")
  expect tab.is_visible("Dance 2 of 7")
}
