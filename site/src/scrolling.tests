// Each showdown comes with the page at its top, and after that only the player scrolls it.
import test_tabs { BrowserTab, becomes_true, css, wait }
import ./pointers { is_in_window }
import ./saved { SavedDance }
import ./visits {
  after_namings, is_at_naming, masked, open_ball, open_betting, saved_text, store_ball, store_text,
  walkovers, whisper_switch,
}

with test_tabs

fn scrolled_by(tab: BrowserTab) -> F64 { -tab.bounding_box(css("html")).y }

fn shows_all_four(tab: BrowserTab, part: Str) -> Bool {
  boxes = tab.bounding_boxes(css(part))
  boxes.size == 4 and boxes.all(box => is_in_window(box, 360, 640))
}

test "after you scroll down to buy the whisper, the showdown and the replay are still in view" {
  set_time_limit(2m)
  tab = open_betting([2, 7, 4, 6], "rrr")
  tab.resize(360, 640)
  tab.set_frame_rate(4)
  tab.scroll_by(css("h1"), 0.0, 300.0)
  tab.click(whisper_switch())
  tab.click(css("button.raise"))
  expect becomes_true(10s, () => is_at_naming(tab)) and scrolled_by(tab) > 200.0
  wait(1020ms)
  tab.click(css("button.pass"))
  expect shows_all_four(tab, ".guest")
  wait(4s)
  expect shows_all_four(tab, ".thought")

  tab.scroll_by(css("h1"), 0.0, tab.bounding_box(css(".chart")).y - 300.0)
  (distance, chart) = (scrolled_by(tab), tab.bounding_box(css(".chart")))
  for count in 1..=7 {
    wait(3500ms)
    expect tab.is_visible("{count} of 7") and scrolled_by(tab) == distance
    expect is_in_window(chart, 360, 640) and tab.bounding_box(css(".chart")) == chart
  }
}

type Cause = name_button | pass_button | key | other_tab | catching_up | reload

test "however a showdown comes, in any dance and window, the page goes to its top, and just once" {
  set_time_limit(3m)
  cause = each(Cause.all)
  (width, height, earlier_count) = each((360, 640, 0), (844, 390, 3), (1280, 500, 6))
  earlier = walkovers(earlier_count)
  waiting = SavedDance { ..masked([2, 7, 4, 6], "www"), guess: 2 }
  finished = after_namings(earlier + [waiting])
  tab = open_ball(earlier + [waiting])
  tab.resize(width, height)
  tab.set_frame_rate(4)
  tab.scroll_by(css("h1"), 0.0, 300.0)
  expect scrolled_by(tab) > 100.0
  match cause {
    :name_button => tab.click(css("button.name"))
    :pass_button => tab.click(css("button.pass"))
    :key => tab.press("x")
    :other_tab => store_ball(tab, finished)
    :catching_up => {
      store_ball(tab, finished, is_heard: false)
      tab.press("m")
    }
    :reload => {
      store_ball(tab, finished, is_heard: false)
      tab.reload()
    }
  }

  expect tab.is_visible("The showdown") and scrolled_by(tab) == 0.0

  // Neither the replay nor hearing of the same ball again is a new showdown.
  tab.scroll_by(css("h1"), 0.0, 200.0)
  store_text(tab, saved_text(tab))
  wait(4s)
  for key in ["right", "p"] { tab.press(key) }
  expect tab.is_visible("1 of 3") and scrolled_by(tab) == 200.0
}
