// The replay's controls keep their places, so that a finger can stay on one.
import test_tabs { BoundingBox, BrowserTab, css, wait }
import ./pointers { click_middle, is_in_window }
import ./saved { SavedDance }
import ./visits { after_namings, choose_in, masked, open_ball, open_naming }

with test_tabs

fn controls(tab: BrowserTab) -> List<BoundingBox> {
  tab.bounding_boxes(css(".transport :is(button, input)"))
}

fn name_the_2(width: Int, height: Int) -> BrowserTab {
  tab = open_naming([2, 7, 4, 6], "rrrrsss")
  tab.resize(width, height)
  tab.set_frame_rate(4)
  choose_in(tab, "jade 2", "m")
  tab
}

test "on a phone, eight taps on one spot go through the replay, with all of it in view" {
  set_time_limit(2m)
  (width, height) = each((360, 640), (390, 800))
  tab = name_the_2(width, height)
  (places, next) = (controls(tab), tab.bounding_box("Next wager"))
  for count in 0..=7 {
    click_middle(tab, next, :finger)
    expect tab.is_visible("{count} of 7") and controls(tab) == places
    expect tab.is_visible("Your naming was right: +2")
    others = tab.bounding_boxes(css(".thought, .own-naming"))
    expect others.size == 5 and (places + others).all(box => is_in_window(box, width, height))
  }
}

test "if the replay starts by itself, Pause is still where it was" {
  set_time_limit(2m)
  (width, height) = each((360, 640), (390, 800))
  tab = name_the_2(width, height)
  pause = tab.bounding_box("Pause")
  wait(4s)
  expect tab.is_visible("Before any wager") and tab.bounding_box("Pause") == pause
}

// The second has eleven wagers, and purses that fall below 100 on the way.
fn dances_to_replay() -> List<List<SavedDance>> {
  usual = masked([2, 7, 4, 6], "rrrrsss")
  [after_namings([usual]), after_namings([usual, masked([9, 8, 1, 3], "srsrsrsrwss")])]
}

test "in any window, no step of a replay moves a control, the table or anything below them" {
  set_time_limit(3m)
  (width, height) = each(
    (360, 640),
    (412, 640),
    (412, 915),
    (560, 760),
    (720, 900),
    (721, 640),
    (820, 1100),
    (960, 700),
    (1081, 640),
    (1180, 820),
    (1366, 650),
    (1920, 1080),
  )
  dances = dances_to_replay()[each(0..2)]
  tab = open_ball(dances)
  tab.resize(width, height)
  tab.set_frame_rate(4)
  parts = css(".transport :is(button, input), .cloth, .controls, .panel")
  places = tab.bounding_boxes(parts)
  last = dances[dances.size - 1].wagers.size
  for count in 0..=last {
    tab.press("right")
    expect tab.is_visible("{count} of {last}") and tab.bounding_boxes(parts) == places

    // Nor is that done by cutting a bubble off.
    room = tab.bounding_box(css(".room"))
    boxes = tab.bounding_boxes(css(".thought"))
    expect boxes.all(box => box.y >= room.y and boxes.count(other => other.overlaps(box)) == 1)
    if width <= 412 {
      expect (boxes + controls(tab)).all(box => is_in_window(box, width, height))
    }
  }
}
