// The replay's controls keep their places, so that a finger can stay on one.
import test_tabs { BoundingBox, BrowserTab, css, wait }
import ./pointers { click_middle, is_in_window }
import ./visits { choose_in, open_naming }

with test_tabs

fn controls(tab: BrowserTab) -> List<BoundingBox> {
  tab.bounding_boxes(css(".transport :is(button, input)"))
}

fn name_the_2(width: Int, height: Int) -> BrowserTab {
  tab = open_naming([2, 7, 4, 6], "rrrrsss")
  tab.resize(width, height)
  tab.set_frame_rate(4)
  choose_in(tab, "jade 2", "m")
  tab
}

test "on a phone, eight taps on one spot go through the replay, with all of it in view" {
  set_time_limit(2m)
  (width, height) = each((360, 640), (390, 800))
  tab = name_the_2(width, height)
  (places, next) = (controls(tab), tab.bounding_box("Next wager"))
  for count in 0..=7 {
    click_middle(tab, next, :finger)
    expect tab.is_visible("{count} of 7") and controls(tab) == places
    expect tab.is_visible("Your naming was right: +2")
    others = tab.bounding_boxes(css(".thought, .own-naming"))
    expect others.size == 5 and (places + others).all(box => is_in_window(box, width, height))
  }
}

test "if the replay starts by itself, Pause is still where it was" {
  set_time_limit(2m)
  (width, height) = each((360, 640), (390, 800))
  tab = name_the_2(width, height)
  pause = tab.bounding_box("Pause")
  wait(4s)
  expect tab.is_visible("Before any wager") and tab.bounding_box("Pause") == pause
}
