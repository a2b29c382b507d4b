// Unless a test says otherwise, you wear the 2, the Contessa the 7, Harlequin the 4 and the Doctor
// the 6.
import test_tabs { css, wait }
import ./pointers { is_in_window }
import ./saved { SavedDance }
import ./visits {
  add_dance, after_namings, choose_in, dish, is_at_naming, ledger, masked, open_ball, open_betting,
  open_naming, purses, saved_dances,
}

with test_tabs

test "when the betting ends, the masks stay on, the pot stays on the table, and the page waits" {
  set_time_limit(2m)
  tab = open_naming([each(2, 1, 3, 5, 8, 9), 7, 4, 6], "rrrrsss")
  expect tab.texts(css(".portrait .rank")) == ["?", "7", "4", "6"]
  expect tab.texts(css(".tally")) == ["Pot 64 · Stake 16"] and purses(tab) == "104 104 104 104"
  expect tab.texts(css(".wagered")) == List.filled(4, "in for 16")
  expect tab.texts(css(".dish")) == ["Silver dish 0"]
  (shown, saved) = (tab.screen(), saved_dances(tab))
  wait(1m)
  for key in ["m", "r", "s", "w", "n", "p", "right"] { tab.press(key) }
  expect tab.screen() == shown and saved_dances(tab) == saved
  tab.reload()
  expect tab.screen() == shown
  tab.click("Standings")
  expect tab.is_visible("No dance has finished yet.")
}

test "there is a naming even if one guest is left, and she doesn't have the pot yet" {
  tab = open_betting([2, 7, 4, 6], "rww")
  tab.press("w")
  expect is_at_naming(tab) and purses(tab) == "119 118 119 119"
  expect tab.texts(css(".wagered")) == ["out for 1", "in for 2", "out for 1", "out for 1"]
}

test "M and X do nothing until the betting is over" {
  tab = open_betting([2, 7, 4, 6], "rss")
  tab.click(css("button.choice", showing: "jade 2"))
  shown = tab.screen()
  tab.press(each("m", "x"))
  expect tab.screen() == shown
}

test "Name needs a mask, and a right naming shares the dish, for good" {
  tab = open_naming([2, 7, 4, 6], "rrrrsss")
  expect tab.is_disabled(css("button.name")) and tab.is_visible("try a mask on first")
  tab.click(css("button.choice", showing: "jade 2"))
  expect tab.texts(css(".namings small")) == ["the jade 2, pay 4", "for free"]
  if each(false, true) { tab.press("m") } else { tab.click(css("button.name")) }
  expect purses(tab) == "106 168 106 100" and dish(tab) == "0"
  shown = tab.screen()
  tab.reload()
  for key in ["x", "m"] { tab.press(key) }
  expect tab.screen() == shown
  expect ledger(tab) == ["1", "jade 2 ✓", "-14", "+48", "-14", "-20"]
}

test "a pass is free, and leaves the mask as your guess" {
  (own, after, left, worn) =
    each((2, "104 168 108 100", "0", "jade 2 ✓"), (1, "104 164 100 100", "12", "ruby 1"))
  tab = open_naming([own, 7, 4, 6], "rrrrsss")
  tab.click(css("button.choice", showing: "jade 2"))
  tab.click(css("button.pass"))
  expect purses(tab) == after and dish(tab) == left and ledger(tab)[1] == worn
}

test "you can name after withdrawing, and the odd chip stays for the next dance" {
  tab = open_naming([2, 7, 4, 6], "rwrww")
  choose_in(tab, "jade 2", "m")
  expect purses(tab) == "120 114 120 125" and dish(tab) == "1"
  tab.press("n")
  expect tab.is_visible("Dance 2 of 7") and dish(tab) == "1"
}

test "the last of the dish is split before the night is decided, and the standings add up" {
  tab = open_naming([2, 7, 4, 6], "rwrww")
  choose_in(tab, "jade 2", "m")
  for number in 2..=7 {
    add_dance(tab, [2, 7, 4, 6], "www")
    tab.press("n")
    expect dish(tab) == "{1 + 8 * (number - 2)}" and not tab.is_visible(css("dialog"))
    tab.press("x")
  }

  expect purses(tab) == "130 128 110 112" and dish(tab) == "0"
  rows = ledger(tab).chunks(6)
  expect [2, 3, 4, 5].map(column => rows.filter_map(row => row[column].to_int()).sum())
    == [10, 8, -10, -8]
  expect tab.texts(css(".headline")) == ["You win the night"]
}

test "if you're short, the page says why and you can only pass, even with the pot in reach" {
  (own, after) = each((2, "64 260 72 64"), (9, "128 196 72 64"))
  tab = open_naming([2, 7, 4, 6], "rrrrsss")
  choose_in(tab, "jade 5", "m")
  expect purses(tab) == "100 168 112 100"
  add_dance(tab, [2, 7, 4, 6], "rrrrsss")
  choose_in(tab, "jade 5", "m")
  expect purses(tab) == "80 216 92 80" and dish(tab) == "12"

  add_dance(tab, [own, 7, 4, 6], "rrrrsss")
  choose_in(tab, "jade 5", "m")
  expect tab.is_disabled(css("button.name"))
  expect tab.texts(css(".prompt"))
    == ["You can only pass. Naming costs 4, and you must keep 64 for the dances to come."]
  tab.press("x")
  expect purses(tab) == after and dish(tab) == "20"
}

test "in the last dance, you're short only if you haven't the 4 chips" {
  tab = open_naming([2, 7, 4, 6], "rrrrsss")
  for number in 1..=6 {
    choose_in(tab, "jade 5", if number <= 2 { "m" } else { "x" })
    add_dance(tab, [2, 7, 4, 6], "rrrrsss")
  }

  expect tab.texts(css(".prompt")) == ["You can only pass. Naming costs 4, and you have only 0."]
}

test "at 360×640, all nine masks and both buttons are in view at once, with no scrolling" {
  set_time_limit(2m)

  // After one naming, the whisper leaves you short, and the page has to say so as well. After two,
  // you're too short for the whisper.
  guessed = SavedDance { ..masked([2, 7, 4, 6], "rrrrsss"), guess: 5 }
  earlier_count = each(0, 1, 2)
  earlier = after_namings(List.filled(earlier_count, guessed), choice: :name)
  tab = open_ball(earlier + [masked([2, 7, 4, 6], "rrrrsss")])
  tab.click(css("label"))
  expect tab.count(css(".odds")) == if earlier_count < 2 { 6 } else { 0 }
  tab.resize(360, 640)
  for _ in 0..2 {
    boxes = tab.bounding_boxes(css(".choice, .namings button"))
    expect boxes.size == 11 and boxes.all(box => is_in_window(box, 360, 640) and box.height >= 44.0)
    expect tab.bounding_box(css("h1")).y >= 0.0
      and not tab.overflows_horizontally(css("html, .choice"))
    tab.click(css("button.choice", showing: "azure 9"))
  }
}
