// The showdown takes the place of the masks, perhaps just as the player reaches for one.
import test_tabs { BoundingBox, BrowserTab, css, wait }
import ./pointers { Pointer, click_middle, is_in_window, let_go, press_down }
import ./saved { SavedDance }
import ./visits { awaiting, danced, open_ball, open_dance, open_naming, saved_dances }

with test_tabs

fn pass_to_showdown(tab: BrowserTab) {
  // A wait in Chromium is much quicker with fewer frames.
  tab.set_frame_rate(4)
  tab.press("x")
  expect tab.is_visible(css(".verdict"))
}

test "a click that's meant for the jade 2, just after the showdown has come, skips nothing" {
  tab = open_naming([2, 7, 4, 6], "rrrrsss")
  jade_2 = tab.bounding_box(css("button.choice", showing: "jade 2"))
  pass_to_showdown(tab)
  wait(300ms)
  click_middle(tab, jade_2)
  expect tab.is_visible("Dance 1 of 7") and saved_dances(tab).size == 1
  wait(7s)
  expect tab.is_visible("1 of 7")
}

test "two seconds after the showdown, one click goes on, even after one that came too soon" {
  tab = open_naming([2, 7, 4, 6], "rrrrsss")
  jade_2 = tab.bounding_box(css("button.choice", showing: "jade 2"))
  pass_to_showdown(tab)
  wait(300ms)
  click_middle(tab, jade_2)
  wait(1700ms)
  click_middle(tab, tab.bounding_box("Next dance"))
  expect tab.is_visible("Dance 2 of 7")
}

test "the N key goes on at once" {
  tab = open_naming([2, 7, 4, 6], "rrrrsss")
  pass_to_showdown(tab)
  wait(each(0ms, 300ms))
  tab.press("n")
  expect tab.is_visible("Dance 2 of 7")
}

// In the first dance or the seventh, the player is about to choose.
fn open_choice(is_seventh: Bool) -> BrowserTab {
  earlier = List.filled(if is_seventh { 6 } else { 0 }, danced([1, 2, 3, 4], "www"))
  open_ball(earlier + [awaiting([2, 7, 4, 6], "rrrrsss")])
}

// The screen shows whether the replay is playing, too.
fn expect_clicks_do_nothing(tab: BrowserTab, masks: [BoundingBox], pointer: Pointer) {
  (shown, saved) = (tab.screen(), saved_dances(tab))
  expect shown.contains("The showdown") and shown.contains("[Pause]")
  for mask in masks { click_middle(tab, mask, pointer) }
  expect tab.screen() == shown and saved_dances(tab) == saved
}

type Scroll = not_at_all | masks_to_foot | masks_to_top | to_the_end

test "at any size, however it's scrolled, a click or a tap where any mask stood does nothing" {
  set_time_limit(3m)
  (width, height, scroll, pointer) = each(
    (1280, 800, Scroll.not_at_all, Pointer.mouse),
    (1920, 1080, :not_at_all, :finger),
    (1081, 640, :to_the_end, :mouse),
    (1080, 800, :masks_to_foot, :mouse),
    (820, 1100, :masks_to_foot, :finger),
    (844, 390, :masks_to_top, :finger),
    (390, 800, :masks_to_foot, :finger),
    (390, 800, :to_the_end, :mouse),
    (360, 640, :not_at_all, :finger),
    (360, 640, :masks_to_top, :finger),
  )
  tab = open_choice(is_seventh: each(false, true))
  tab.resize(width, height)
  rack = tab.bounding_box(css(".rack"))
  distance = match scroll {
    :not_at_all => 0.0
    :masks_to_foot => rack.y + rack.height - F64(height)
    :masks_to_top => rack.y
    :to_the_end => 5000.0
  }

  if distance > 0.0 { tab.scroll_by(css("h1"), 0.0, distance) }
  masks = tab.bounding_boxes(css(".choice"))
  expect masks.size == 9 and masks.all(mask => -1.0 < mask.y < F64(height) - mask.height + 1.0)
  pass_to_showdown(tab)
  wait(300ms)
  expect_clicks_do_nothing(tab, masks, pointer)
}

test "that holds all through the first second, however soon or late you chose" {
  set_time_limit(2m)
  tab = open_dance([2, 7, 4, 6], "rssssss")
  masks = tab.bounding_boxes(css(".choice"))
  tab.press("s")
  wait(each(0ms, 500ms, 1100ms))
  tab.press("x")
  wait(each(0ms, 950ms))
  expect_clicks_do_nothing(tab, masks, :mouse)
}

test "a press that begins in the first second doesn't go on when it's let go" {
  (tab, pointer) = (open_choice(is_seventh: false), each(Pointer.all))
  jade_2 = tab.bounding_box(css("button.choice", showing: "jade 2"))
  pass_to_showdown(tab)
  wait(900ms)
  press_down(tab, jade_2, pointer)
  wait(200ms)
  let_go(tab, pointer)
  expect tab.is_visible("Dance 1 of 7")
}

test "as soon as that second is over, one click or tap goes on" {
  set_time_limit(2m)
  (is_seventh, pointer) = (each(false, true), each(Pointer.all))
  tab = open_choice(is_seventh)
  pass_to_showdown(tab)
  wait(1020ms)
  click_middle(tab, tab.bounding_box(css("aside button.primary")), pointer)
  expect tab.is_visible(if is_seventh { "Start a new ball" } else { "Dance 2 of 7" })
}

test "a tap on the chart in the first second doesn't stop the replay" {
  tab = open_dance([2, 7, 4, 6], "rww")
  tab.press("w")
  tab.press("x")
  click_middle(tab, tab.bounding_box(css(".chart")), :finger)
  expect tab.is_visible("The showdown") and tab.is_visible("Pause")
}

test "after a click that came too soon, the button can still be pressed from the keyboard" {
  tab = open_choice(is_seventh: false)
  pass_to_showdown(tab)
  click_middle(tab, tab.bounding_box("Next dance"))
  wait(1020ms)
  tab.press_in("Next dance", "enter")
  expect tab.is_visible("Dance 2 of 7")
}

test "Next dance is in reach, and not on top of the verdict, the controls or the chart" {
  set_time_limit(2m)
  (width, height) = each((360, 640), (390, 800), (820, 1100))
  tab = open_dance([2, 7, 4, 6], "rrrrsss")
  tab.resize(width, height)
  button = tab.bounding_box("Next dance")
  expect is_in_window(button, width, height)
  for part in [".verdict", ".transport", ".chart", ".panel:has(.chart)"] {
    expect not button.overlaps(tab.bounding_box(css(part)))
  }

  click_middle(tab, button)
  expect tab.is_visible("Dance 2 of 7")
}

test "in any narrow window, the button covers no word or line, and stays in reach as you scroll" {
  set_time_limit(3m)
  (width, height) = each((320, 568), (360, 640), (720, 900), (721, 900), (844, 390), (1080, 800))
  finished = SavedDance {
    ..danced([2, 7, 4, 6], "rrrrsss"),
    naming: :made([none, none, some(4), some(3)]),
  }

  tab = open_ball(List.filled(each(0, 6), danced([1, 2, 3, 4], "www")) + [finished])
  tab.resize(width, height)

  // On a phone, the thought bubbles push everything down.
  for _ in 0..2 {
    button = tab.bounding_box(css("aside button"))
    expect is_in_window(button, width, height)
    others = tab.bounding_boxes(css("h1, h2, p, li, svg, input, :is(header, .scene) button"))
    expect not others.any(other => other.overlaps(button))
    expect not tab.overflows_horizontally(css("html, header, aside button"))
    tab.press("right")
  }

  // A step fails if something else is on top of its target.
  for part in [".transport input", ".verdict", ".shares", ".chart", ".legend"] {
    tab.hover(css(part))
    expect is_in_window(tab.bounding_box(css("aside button")), width, height)
  }
}

test "the verdict's panel is no taller than what it holds" {
  tab = open_dance([2, 7, 4, 6], "rrrrsss")
  tab.resize(each(390, 820, 1080), 1100)
  (panel, last) =
    (tab.bounding_box(css(".panel:has(.verdict)")), tab.bounding_box(css(".own-mask")))
  expect panel.y + panel.height - (last.y + last.height) < 20.0
}
