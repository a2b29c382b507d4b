// The naming's buttons take the place of the wagers. result.tests has the showdown's first second.
import test_tabs { BrowserTab, becomes_true, css, wait }
import ./pointers { Pointer, click_middle, is_in_window, let_go, press_down }
import ./saved { SavedDance }
import ./visits {
  awaiting, is_at_naming, odds, open_ball, open_naming, purses, saved_dances, whisper_switch,
}

with test_tabs

// You're trying on the jade 2. After "rww", your withdrawal will end the betting.
fn open_with_guess(letters: Str) -> BrowserTab {
  open_ball([SavedDance { ..awaiting([2, 7, 4, 6], letters), guess: 2 }])
}

fn own_naming(tab: BrowserTab) -> Text {
  if saved_dances(tab)[0].naming is not :made(ranks) { return "awaited" }
  ranks[0].map(rank => "named {rank}") else "passed"
}

test "just after your last wager, a click or tap on either button, or where a wager stood, does nothing" {
  set_time_limit(3m)
  (width, height, pointer) =
    each((1280, 800, Pointer.mouse), (820, 1100, :finger), (360, 640, :finger), (360, 640, :mouse))
  tab = open_with_guess("rww")
  tab.resize(width, height)
  tab.set_frame_rate(4)
  wagers = tab.bounding_boxes(css(".wagers button"))
  click_middle(tab, wagers[2], pointer)
  saved = saved_dances(tab)
  for pause in [300ms, 650ms] {
    wait(pause)
    for box in wagers + tab.bounding_boxes(css(".namings button")) {
      click_middle(tab, box, pointer)
    }

    expect is_at_naming(tab) and saved_dances(tab) == saved
  }

  wait(1050ms)
  (button, made) = each(("button.name", "named 2"), ("button.pass", "passed"))
  click_middle(tab, tab.bounding_box(css(button)), pointer)
  expect own_naming(tab) == made
}

test "the same goes when a rival ends the betting, until the second is over" {
  tab = open_with_guess("rrrrss")
  tab.set_frame_rate(4)
  expect becomes_true(2s, () => is_at_naming(tab))
  pass = tab.bounding_box(css("button.pass"))
  wait(300ms)
  click_middle(tab, pass)
  expect own_naming(tab) == "awaited"
  wait(720ms)
  click_middle(tab, pass)
  expect own_naming(tab) == "passed"
}

test "a press that begins in the naming's first second doesn't choose when it's let go" {
  set_time_limit(2m)
  (tab, pointer) = (open_with_guess("rww"), each(Pointer.all))
  tab.set_frame_rate(4)
  tab.press("w")
  wait(900ms)
  press_down(tab, tab.bounding_box(css(each("button.name", "button.pass"))), pointer)
  wait(200ms)
  let_go(tab, pointer)
  expect own_naming(tab) == "awaited"
}

test "the naming's keys work at once" {
  (key, made) = each(("m", "named 2"), ("x", "passed"))
  tab = open_with_guess("rww")
  tab.press("w")
  wait(each(0ms, 300ms))
  tab.press(key)
  expect own_naming(tab) == made
}

test "a mask can be tried on in that second" {
  tab = open_with_guess("rww")
  tab.press("w")
  wait(600ms)
  tab.click(css("button.choice", showing: "jade 5"))
  expect tab.texts(css(".portrait .rank"))[0] == "5?"
}

test "at 360×640, a tap on the whisper's switch buys nothing in that second, and buys it later" {
  set_time_limit(2m)
  tab = open_naming([2, 7, 4, 6], "rrrrss")
  tab.resize(360, 640)
  tab.set_frame_rate(4)
  expect becomes_true(2s, () => is_at_naming(tab))
  target = tab.bounding_box(each(whisper_switch(), css("label")))
  wait(300ms)
  click_middle(tab, target, :finger)
  expect purses(tab).starts_with("104 ") and odds(tab) == ""
  expect not tab.is_checked(whisper_switch())
  wait(1700ms)
  click_middle(tab, target, :finger)
  expect purses(tab).starts_with("102 ") and tab.count(css(".odds")) == 6
  boxes = tab.bounding_boxes(css(".choice, .namings button, input[role=switch]"))
  expect boxes.size == 12 and boxes.all(box => is_in_window(box, 360, 640))
}

test "a press on the switch that begins in that second buys nothing when it's let go" {
  set_time_limit(2m)
  (tab, pointer) = (open_with_guess("rww"), each(Pointer.all))
  tab.set_frame_rate(4)
  tab.press("w")
  wait(900ms)
  press_down(tab, tab.bounding_box(each(whisper_switch(), css("label"))), pointer)
  wait(200ms)
  let_go(tab, pointer)
  expect not saved_dances(tab)[0].has_whisper
  tab.press_in(whisper_switch(), "space")
  expect saved_dances(tab)[0].has_whisper
}

test "nor does a click in that second hide the odds that you've bought" {
  tab = open_with_guess("rww")
  tab.click(whisper_switch())
  tab.press("w")
  wait(950ms)
  tab.click(css("label"))
  expect tab.is_checked(whisper_switch()) and tab.count(css(".odds")) == 6
  wait(70ms)
  tab.click(css("label"))
  expect odds(tab) == ""
}
