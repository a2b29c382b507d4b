// The switch says beforehand if the whisper would leave you too few chips to name. You wear the 2,
// the Contessa the 7, Harlequin the 4 and the Doctor the 6.
import test_tabs { BrowserTab, css, open_tab }
import ./betting { Betting }
import ./dance { player }
import ./helpers { bettings_from, bettings_of_each_kind, endings_of_each_kind, letters_of }
import ./host { Choice }
import ./pointers { is_in_window }
import ./saved { SavedBall, SavedDance }
import ./visits {
  add_dance, after_namings, choose_in, masked, odds, open_naming, purses, store_ball,
  whisper_switch,
}

with test_tabs

const may = "It may leave you too few chips to name."
const will = "It will leave you too few chips to name."

fn note(tab: BrowserTab) -> Text { tab.texts(css(".whisper small")).join(" ") }

// After the usual wagers in the first dance, you name the 5 or pass. The second has these wagers.
fn second_dance(buys_whisper: Bool, key: Str, letters: Str) -> BrowserTab {
  tab = open_naming([2, 7, 4, 6], "rrrrsss")
  expect note(tab) == ""
  if buys_whisper { tab.click(whisper_switch()) }
  choose_in(tab, "jade 5", key)
  add_dance(tab, [2, 7, 4, 6], letters)
  tab.reload()
  tab
}

test "with 99 in the second dance, it says that it may, until you withdraw" {
  tab = second_dance(buys_whisper: false, "m", "rr")
  expect purses(tab).starts_with("99 ") and note(tab) == may
  tab.press("w")
  expect note(tab) == ""
}

test "with 84 at the second naming, it says that it will, and still sells it" {
  tab = second_dance(buys_whisper: false, "m", "rrrrsss")
  expect purses(tab).starts_with("84 ") and note(tab) == will
  tab.resize(360, 640)
  boxes = tab.bounding_boxes(css(".choice, .namings button, .whisper, .whisper small"))
  expect boxes.size == 13 and boxes.all(box => is_in_window(box, 360, 640))
  expect tab.bounding_box(css("h1")).y >= 0.0
  tab.click(whisper_switch())
  expect purses(tab).starts_with("82 ") and odds(tab) != "" and note(tab) == ""
  expect tab.texts(css(".prompt"))[0].starts_with("You can only pass.")
}

test "there's no warning if you can name either way, or can't either way" {
  (key, before, after, prompt) =
    each(("x", "86 ", "84 ", "Name your mask"), ("m", "82 ", "80 ", "You can only pass."))
  tab = second_dance(buys_whisper: true, key, "rrrrsss")
  expect purses(tab).starts_with(before) and note(tab) == ""
  tab.click(whisper_switch())
  expect purses(tab).starts_with(after) and tab.texts(css(".prompt"))[0].starts_with(prompt)
}

fn at(betting: Betting) -> SavedDance { masked([2, 7, 4, 6], letters_of(betting)) }

// Plays on in every way, to find whether you could end up able to name only without the whisper.
fn could_cost_the_naming(earlier: [SavedDance], betting: Betting) -> Bool {
  endings = bettings_from(betting).filter(it => it.is_over())
  Map.of(endings, it => (it.paid[player], it)).values().any(ending => {
    can_name = [false, true].map(has_whisper => {
      saved = SavedBall { dances: earlier + [SavedDance { ..at(ending), has_whisper }] }
      saved.restore()?.can_afford_naming(player) else false
    })

    can_name[0] and not can_name[1]
  })
}

test "whatever you have to spare, and at any stake, it warns just if it could cost you the naming" {
  set_time_limit(3m)
  usual = masked([2, 7, 4, 6], "rrrrsss")
  right = SavedDance { ..usual, guess: 2, has_whisper: true }
  wrong = SavedDance { ..usual, guess: 5, has_whisper: each(false, true) }

  // Between them, these leave you from 2 to 9 more than the highest stakes would take.
  first = each(after_namings([usual]), after_namings([right], choice: :name))
  first_two = after_namings(first + [wrong], choice: each(Choice.all))
  earlier = after_namings(first_two + List.filled(each(0, 4), usual))

  (tab, opener) = (open_tab("/"), (earlier.size + 1) % 4)
  for betting in bettings_of_each_kind(opener) + endings_of_each_kind(opener) {
    store_ball(tab, earlier + [at(betting)])
    warning = if betting.is_in[player] and not betting.is_over() { may } else { will }
    expect note(tab) == if could_cost_the_naming(earlier, betting) { warning } else { "" }
  }
}
