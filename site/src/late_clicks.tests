// The first tests are about the naming, whose buttons take the place of the wagers.
import test_tabs { BoundingBox, BrowserTab, becomes_true, css, wait }
import ./pointers { Pointer, click_middle, is_in_window, let_go, press_down }
import ./saved { SavedDance }
import ./visits {
  is_at_naming, masked, odds, open_ball, open_betting, open_naming, purses, saved_dances, walkovers,
  whisper_switch,
}

with test_tabs

// You're trying on the jade 2. After "rww", your withdrawal will end the betting.
fn open_with_guess(letters: Str) -> BrowserTab {
  open_ball([SavedDance { ..masked([2, 7, 4, 6], letters), guess: 2 }])
}

fn own_naming(tab: BrowserTab) -> Text {
  if saved_dances(tab)[0].naming is not :made(ranks) { return "awaited" }
  ranks[0].map(rank => "named {rank}") else "passed"
}

test "just after your last wager, a click or tap on either button, or where a wager stood, does nothing" {
  set_time_limit(3m)
  (width, height, pointer) =
    each((1280, 800, Pointer.mouse), (820, 1100, :finger), (360, 640, :finger), (360, 640, :mouse))
  tab = open_with_guess("rww")
  tab.resize(width, height)
  tab.set_frame_rate(4)
  wagers = tab.bounding_boxes(css(".wagers button"))
  click_middle(tab, wagers[2], pointer)
  saved = saved_dances(tab)
  for pause in [300ms, 650ms] {
    wait(pause)
    for box in wagers + tab.bounding_boxes(css(".namings button")) {
      click_middle(tab, box, pointer)
    }

    expect is_at_naming(tab) and saved_dances(tab) == saved
  }

  wait(1050ms)
  (button, made) = each(("button.name", "named 2"), ("button.pass", "passed"))
  click_middle(tab, tab.bounding_box(css(button)), pointer)
  expect own_naming(tab) == made
}

test "the same goes when a rival ends the betting, until the second is over" {
  tab = open_with_guess("rrrrss")
  tab.set_frame_rate(4)
  expect becomes_true(2s, () => is_at_naming(tab))
  pass = tab.bounding_box(css("button.pass"))
  wait(300ms)
  click_middle(tab, pass)
  expect own_naming(tab) == "awaited"
  wait(720ms)
  click_middle(tab, pass)
  expect own_naming(tab) == "passed"
}

test "a press that begins in the naming's first second doesn't choose when it's let go" {
  set_time_limit(2m)
  (tab, pointer) = (open_with_guess("rww"), each(Pointer.all))
  tab.set_frame_rate(4)
  tab.press("w")
  wait(900ms)
  press_down(tab, tab.bounding_box(css(each("button.name", "button.pass"))), pointer)
  wait(200ms)
  let_go(tab, pointer)
  expect own_naming(tab) == "awaited"
}

test "the naming's keys work at once" {
  (key, made) = each(("m", "named 2"), ("x", "passed"))
  tab = open_with_guess("rww")
  tab.press("w")
  wait(each(0ms, 300ms))
  tab.press(key)
  expect own_naming(tab) == made
}

test "a mask can be tried on in that second" {
  tab = open_with_guess("rww")
  tab.press("w")
  wait(600ms)
  tab.click(css("button.choice", showing: "jade 5"))
  expect tab.texts(css(".portrait .rank"))[0] == "5?"
}

test "at 360×640, a tap on the whisper's switch buys nothing in that second, and buys it later" {
  set_time_limit(2m)
  tab = open_betting([2, 7, 4, 6], "rrrrss")
  tab.resize(360, 640)
  tab.set_frame_rate(4)
  expect becomes_true(2s, () => is_at_naming(tab))
  target = tab.bounding_box(each(whisper_switch(), css("label")))
  wait(300ms)
  click_middle(tab, target, :finger)
  expect purses(tab).starts_with("104 ") and odds(tab) == ""
  expect not tab.is_checked(whisper_switch())
  wait(1700ms)
  click_middle(tab, target, :finger)
  expect purses(tab).starts_with("102 ") and tab.count(css(".odds")) == 6
  boxes = tab.bounding_boxes(css(".choice, .namings button, input[role=switch]"))
  expect boxes.size == 12 and boxes.all(box => is_in_window(box, 360, 640))
}

test "a press on the switch that begins in that second buys nothing when it's let go" {
  set_time_limit(2m)
  (tab, pointer) = (open_with_guess("rww"), each(Pointer.all))
  tab.set_frame_rate(4)
  tab.press("w")
  wait(900ms)
  press_down(tab, tab.bounding_box(each(whisper_switch(), css("label"))), pointer)
  wait(200ms)
  let_go(tab, pointer)
  expect not saved_dances(tab)[0].has_whisper
  tab.press_in(whisper_switch(), "space")
  expect saved_dances(tab)[0].has_whisper
}

test "nor does a click in that second hide the odds that you've bought" {
  tab = open_with_guess("rww")
  tab.click(whisper_switch())
  tab.press("w")
  wait(950ms)
  tab.click(css("label"))
  expect tab.is_checked(whisper_switch()) and tab.count(css(".odds")) == 6
  wait(70ms)
  tab.click(css("label"))
  expect odds(tab) == ""
}

// The rest are about the showdown, which takes the place of the masks.
fn pass_to_showdown(tab: BrowserTab) {
  // A wait in Chromium is much quicker with fewer frames.
  tab.set_frame_rate(4)
  tab.press("x")
  expect tab.is_visible(css(".verdict"))
}

test "a click that's meant for the jade 2, just after the showdown has come, skips nothing" {
  tab = open_naming([2, 7, 4, 6], "rrrrsss")
  jade_2 = tab.bounding_box(css("button.choice", showing: "jade 2"))
  pass_to_showdown(tab)
  wait(300ms)
  click_middle(tab, jade_2)
  expect tab.is_visible("Dance 1 of 7") and saved_dances(tab).size == 1
  wait(7s)
  expect tab.is_visible("1 of 7")
}

test "two seconds after the showdown, one click goes on, even after one that came too soon" {
  tab = open_naming([2, 7, 4, 6], "rrrrsss")
  jade_2 = tab.bounding_box(css("button.choice", showing: "jade 2"))
  pass_to_showdown(tab)
  wait(300ms)
  click_middle(tab, jade_2)
  wait(1700ms)
  click_middle(tab, tab.bounding_box("Next dance"))
  expect tab.is_visible("Dance 2 of 7")
}

test "the N key goes on at once" {
  tab = open_naming([2, 7, 4, 6], "rrrrsss")
  pass_to_showdown(tab)
  wait(each(0ms, 300ms))
  tab.press("n")
  expect tab.is_visible("Dance 2 of 7")
}

// In the first dance or the seventh, the player is about to choose.
fn open_choice(is_seventh: Bool) -> BrowserTab {
  earlier = walkovers(if is_seventh { 6 } else { 0 })
  open_ball(earlier + [masked([2, 7, 4, 6], "rrrrsss")])
}

// The screen shows whether the replay is playing, too.
fn expect_clicks_do_nothing(tab: BrowserTab, masks: [BoundingBox], pointer: Pointer) {
  (shown, saved) = (tab.screen(), saved_dances(tab))
  expect shown.contains("The showdown") and shown.contains("[Pause]")
  for mask in masks { click_middle(tab, mask, pointer) }
  expect tab.screen() == shown and saved_dances(tab) == saved
}

type Scroll = not_at_all | masks_to_foot | masks_to_top | to_the_end

test "at any size, however it's scrolled, a click or a tap where any mask stood does nothing" {
  set_time_limit(3m)
  (width, height, scroll, pointer) = each(
    (1280, 800, Scroll.not_at_all, Pointer.mouse),
    (1920, 1080, :not_at_all, :finger),
    (1081, 640, :to_the_end, :mouse),
    (1080, 800, :masks_to_foot, :mouse),
    (820, 1100, :masks_to_foot, :finger),
    (844, 390, :masks_to_top, :finger),
    (390, 800, :masks_to_foot, :finger),
    (390, 800, :to_the_end, :mouse),
    (360, 640, :not_at_all, :finger),
    (360, 640, :masks_to_top, :finger),
  )
  tab = open_choice(is_seventh: each(false, true))
  tab.resize(width, height)
  rack = tab.bounding_box(css(".rack"))
  distance = match scroll {
    :not_at_all => 0.0
    :masks_to_foot => rack.y + rack.height - F64(height)
    :masks_to_top => rack.y
    :to_the_end => 5000.0
  }

  if distance > 0.0 { tab.scroll_by(css("h1"), 0.0, distance) }
  masks = tab.bounding_boxes(css(".choice"))
  expect masks.size == 9 and masks.all(mask => -1.0 < mask.y < F64(height) - mask.height + 1.0)
  pass_to_showdown(tab)
  wait(300ms)
  expect_clicks_do_nothing(tab, masks, pointer)
}

test "that holds all through the showdown's first second, however soon or late you chose" {
  set_time_limit(2m)
  tab = open_betting([2, 7, 4, 6], "rssssss")
  masks = tab.bounding_boxes(css(".choice"))
  tab.press("s")
  wait(each(0ms, 500ms, 1100ms))
  tab.press("x")
  wait(each(0ms, 950ms))
  expect_clicks_do_nothing(tab, masks, :mouse)
}

test "a press that begins in the showdown's first second doesn't go on when it's let go" {
  (tab, pointer) = (open_choice(is_seventh: false), each(Pointer.all))
  jade_2 = tab.bounding_box(css("button.choice", showing: "jade 2"))
  pass_to_showdown(tab)
  wait(900ms)
  press_down(tab, jade_2, pointer)
  wait(200ms)
  let_go(tab, pointer)
  expect tab.is_visible("Dance 1 of 7")
}

test "as soon as that second is over, one click or tap goes on" {
  set_time_limit(2m)
  (is_seventh, pointer) = (each(false, true), each(Pointer.all))
  tab = open_choice(is_seventh)
  pass_to_showdown(tab)
  wait(1020ms)
  click_middle(tab, tab.bounding_box(css("aside button.primary")), pointer)
  expect tab.is_visible(if is_seventh { "Start a new ball" } else { "Dance 2 of 7" })
}

test "a tap on the chart in the first second doesn't stop the replay" {
  tab = open_betting([2, 7, 4, 6], "rww")
  tab.press("w")
  tab.press("x")
  click_middle(tab, tab.bounding_box(css(".chart")), :finger)
  expect tab.is_visible("The showdown") and tab.is_visible("Pause")
}

test "after a click that came too soon, the button can still be pressed from the keyboard" {
  tab = open_choice(is_seventh: false)
  pass_to_showdown(tab)
  click_middle(tab, tab.bounding_box("Next dance"))
  wait(1020ms)
  tab.press_in("Next dance", "enter")
  expect tab.is_visible("Dance 2 of 7")
}

test "if the showdown moves the page, no control takes a tap in its first second" {
  set_time_limit(2m)
  tab = open_naming([2, 7, 4, 6], "www")
  tab.resize(360, 640)
  tab.set_frame_rate(4)
  tab.scroll_by(css("h1"), 0.0, 300.0)
  tab.press("x")
  wait(300ms)
  (shown, boxes) = (
    tab.screen(),
    tab.bounding_boxes(css("header button, .dock button, .transport > :is(button, input)")),
  )
  expect boxes.size == 7
  for box in boxes { click_middle(tab, box, :finger) }
  expect tab.screen() == shown
  wait(720ms)
  (control, outcome) = each(("Next wager", "Before any wager"), ("Standings", "The night so far"))
  click_middle(tab, tab.bounding_box(control), :finger)
  expect tab.is_visible(outcome)
}
