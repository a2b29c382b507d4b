// The figures for the Contessa's raise were worked out apart from this program, by Bayes' rule.
import test_tabs { BrowserTab, css, wait }
import ./cast { guest_at }
import ./helpers { dance_of }
import ./masks { all_masks, all_seats }
import ./minds
import ./visits { open_betting, open_naming, open_showdown }
import ./words

with test_tabs

// The Contessa takes the pot of 5. Harlequin names rightly, and so wins the Doctor's 4 chips.
fn after_showdown() -> BrowserTab {
  tab = open_betting([2, 7, 4, 6], "rww")
  tab.click(css("button.withdraw"))
  tab.press("x")
  tab
}

fn heading(tab: BrowserTab) -> Text { tab.texts(css(".caption h2"))[0] }
fn caption(tab: BrowserTab) -> Text { tab.texts(css(".caption p"))[0] }

test "the replay plays by itself after the showdown, and stops at the end" {
  tab = after_showdown()
  expect heading(tab) == "The showdown" and tab.count(css(".thought")) == 0
  wait(4s)
  expect heading(tab) == "Before any wager"
  expect tab.texts(css(".chance")) == List.filled(24, "17")
  expect tab.texts(css(".purse")) == ["119", "119", "119", "119"]
  wait(1m)
  expect heading(tab) == "You withdraw" and tab.is_visible("4 of 4")
  expect tab.texts(css(".purse")) == ["119", "123", "123", "115"]
  tab.click("Play")
  expect heading(tab) == "Before any wager"
}

test "the bubbles show how a wager changed each guess" {
  tab = after_showdown()
  tab.type("Wager to replay", "1")
  expect tab.texts(css(".you .chance")) == ["10", "54", "3", "29", "3", "1"]
  expect tab.texts(css(".you .seen .number")) == ["4", "6", "7"]
  expect tab.texts(css(".contessa .chance")) == List.filled(6, "17")
  expect tab.texts(css(".doctor .chance")) == ["29", "30", "5", "29", "<1", "5"]
  expect tab.texts(css(".truth .number")) == ["2", "7", "4", "6"]
  expect (tab.attribute(css(".you .truth .column"), "style") else "").contains("1 0.541")
  expect (tab.attribute(css(".you .truth .was"), "d") else "").starts_with("M-8 0v-9.66")
  expect tab.texts(css(".footnote")) == [
    "Expected score 3.6 ▼3.1",
    "Raise to 2",
    "Expected score 6.7 ▼2.3",
    "Expected score 5.2 ▼2.1",
  ]
  expect caption(tab)
    == "Contessa reckoned the chance of winning at 67%. "
      + "You lose the most heart, from an expected score of 6.7 to 3.6."
}

test "the caption gives the verdict at the showdown, and calls your own bluff in the replay" {
  tab = open_naming([2, 7, 4, 6], "rrrrsss")
  tab.press("x")
  expect caption(tab)
    == "Contessa takes 64 chips with a score of 11. But what was everyone thinking?"
  tab.type("Wager to replay", "4")
  expect tab.is_visible("4 of 7") and heading(tab) == "You raise to 16"
  expect caption(tab)
    == "A bluff! You could reckon the chance of winning at 1%. Nobody's hopes move much."
}

test "the chart has a sign for each wager, and the caption says who gains heart from a stay" {
  tab = open_naming([2, 7, 4, 6], "swww")
  tab.press("x")
  expect tab.texts(css(".chart .wager")) == ["●", "✕", "✕", "✕"]
  tab.type("Wager to replay", "1")
  expect tab.is_visible("1 of 4")
  expect caption(tab)
    == "Contessa reckoned the chance of winning at 67%. "
      + "Doctor gains the most heart, from an expected score of 7.3 to 9.7."
}

test "after every wager, each bubble draws its own guest's belief, and crosses out what they see" {
  set_time_limit(2m)
  (ranks, letters) = each(([5, 2, 9, 1], "rswsrsrss"), ([8, 3, 4, 7], "srswrww"))
  tab = open_showdown(ranks, letters)
  for count in 0..=letters.size {
    tab.press("right")
    then = dance_of(ranks, letters[..count])
    for seat in all_seats {
      (bubble, belief) = (".thought.{guest_at(seat).name}", minds.belief_of(then, seat))
      seen = ranks.filter(rank => rank != ranks[seat]).sorted()
      unseen = all_masks.filter(mask => not seen.has(mask.rank))
      expect tab.texts(css("{bubble} .seen .number")) == seen.map(rank => "{rank}")
      expect tab.texts(css("{bubble} .chance")).map(figure => "{figure}%")
        == unseen.map(mask => words.percent(belief.probability(mask)))
    }
  }
}

test "a guest who is all but sure of her mask isn't shown as certain" {
  tab = open_showdown([3, 9, 8, 7], "ssssrwww")
  tab.type("Wager to replay", "8")
  expect tab.texts(css(".contessa .chance")) == ["<1", "<1", "<1", "<1", "<1", ">99"]
}

test "stepping pauses the replay, and stays within it" {
  tab = after_showdown()
  tab.click("Previous wager")
  tab.click("Previous wager")
  tab.click("Next wager")
  wait(1m)
  expect heading(tab) == "Contessa raises to 2"
  for _ in 0..6 { tab.click("Next wager") }
  tab.click("Previous wager")
  expect heading(tab) == "Doctor withdraws"
}

test "pausing at the showdown keeps the showdown in view" {
  tab = after_showdown()
  tab.click("Pause")
  expect heading(tab) == "The showdown"
  expect tab.texts(css(".purse")) == ["119", "123", "123", "115"]
}

test "whenever you pause, the replay holds just what was on show, and can then play to its end" {
  (tab, uses_key) = (after_showdown(), each(false, true))
  wait(1s + 3500ms * each(0..5))
  shown = tab.screen()
  if uses_key { tab.press("p") } else { tab.click("Pause") }
  wait(1m)
  expect tab.screen() == shown.replace("[Pause]", "[Play]")
  tab.click("Play")
  wait(1m)
  expect tab.is_visible("4 of 4")
}

test "leaving in mid-replay shows nobody's thoughts in the next dance" {
  tab = after_showdown()
  wait(8s)
  expect tab.count(css(".thought")) == 4
  tab.click("Next dance")
  wait(1m)
  expect tab.count(css(".thought")) == 0 and tab.is_visible("Your wager")
}

test "the chart follows each guest's chance of the truth, and a click on it seeks" {
  tab = after_showdown()
  expect tab.is_visible("0 of 4") and tab.texts(css(".legend b")) == List.filled(4, "17%")
  tab.type("Wager to replay", "1")
  expect tab.texts(css(".legend b")) == ["54%", "17%", "46%", "29%"]
  expect (tab.attribute(css(".you polyline"), "points") else "").starts_with(
    "36.0,143.3 99.5,83.3 "
  )
  wait(1s)
  tab.click(css(".chart"))
  expect heading(tab) == "Harlequin withdraws"
}

test "a 51 stands higher than a 36 that was 61" {
  tab = open_showdown([2, 7, 4, 6], "rrrrsss")
  tab.type("Wager to replay", "6")
  expect tab.texts(css(".contessa .chance"))[0] == "61"
  tab.type("Wager to replay", "7")
  wait(1s)
  expect tab.texts(css(".contessa .chance"))[..2] == ["36", "51"]
  figures = tab.bounding_boxes(css(".contessa .chance"))
  expect figures[1].y < figures[0].y
}

test "after every wager, each figure stands just on top of its solid bar" {
  set_time_limit(2m)
  (ranks, letters) = each(([2, 7, 4, 6], "rrrrsss"), ([3, 9, 8, 7], "ssssrwww"))
  tab = open_showdown(ranks, letters)
  tab.set_reduced_motion(true)
  for _ in 0..=letters.size {
    tab.press("right")
    figures = tab.bounding_boxes(css(".chance"))
    bars = tab.bounding_boxes(css("g:not(.seen) > .column"))
    expect figures.size == 24 and bars.size == 24
    for i, figure in figures { expect (bars[i].y - (figure.y + figure.height)).abs() < 2.0 }
  }
}
