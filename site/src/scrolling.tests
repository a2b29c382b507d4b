// Each showdown comes with the page at its top, and after that only the player scrolls it.
import test_tabs { BrowserTab, becomes_true, css, wait }
import ./pointers { is_in_window }
import ./visits { is_at_naming, open_naming, whisper_switch }

with test_tabs

fn scrolled_by(tab: BrowserTab) -> F64 { -tab.bounding_box(css("html")).y }

fn shows_all_four(tab: BrowserTab, part: Str) -> Bool {
  boxes = tab.bounding_boxes(css(part))
  boxes.size == 4 and boxes.all(box => is_in_window(box, 360, 640))
}

test "after you scroll down to buy the whisper, the showdown and the replay are still in view" {
  set_time_limit(2m)
  tab = open_naming([2, 7, 4, 6], "rrr")
  tab.resize(360, 640)
  tab.set_frame_rate(4)
  tab.scroll_by(css("h1"), 0.0, 300.0)
  tab.click(whisper_switch())
  tab.click(css("button.raise"))
  expect becomes_true(10s, () => is_at_naming(tab)) and scrolled_by(tab) > 200.0
  wait(1020ms)
  tab.click(css("button.pass"))
  expect shows_all_four(tab, ".guest")
  wait(4s)
  expect shows_all_four(tab, ".thought")

  tab.hover(css(".chart"))
  (distance, chart) = (scrolled_by(tab), tab.bounding_box(css(".chart")))
  for count in 1..=7 {
    wait(3500ms)
    expect tab.is_visible("{count} of 7") and scrolled_by(tab) == distance
    expect is_in_window(chart, 360, 640) and tab.bounding_box(css(".chart")) == chart
  }
}
