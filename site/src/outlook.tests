// The proof covers what the views are given. These cover what ends up on the screen, and
// test/hidden_mask.py compares every attribute of the built page as well.
import test_tabs { BrowserTab, css, open_tab }
import ./helpers { bettings_of_each_kind, endings_of_each_kind }
import ./saved { SavedDance }
import ./visits { masked, old_dance, open_ball, open_betting, show_dance, whisper_switch }

with test_tabs

// Opens the second dance, in which Harlequin speaks first, once in each mask that you might wear.
fn in_each_mask(rivals: [Int], letters: Str, look: fn(BrowserTab) -> Text) -> List<Text> {
  List.filled_by(9, i => i + 1).filter(own => not rivals.has(own)).map(own => {
    tab = open_ball([old_dance([1, 2, 3, 4], "www"), masked([own] + rivals, letters)])
    seen = look(tab)
    tab.close()
    seen
  })
}

test "until the showdown, no screen depends on your mask, even once you have withdrawn" {
  set_time_limit(2m)

  // Between them, the two sets of rivals leave you each of the nine masks.
  (rivals, letters) = (each([7, 9, 3], [1, 2, 8]), each("rr", "rrw", "rrrrsss"))
  screens = in_each_mask(rivals, letters, tab => {
    plain = tab.screen()
    tab.click(whisper_switch())
    tab.click(css("button.choice", showing: "jade 5"))
    guessing = tab.screen()
    tab.click("Standings")
    expect tab.texts(css(".podium .you .rank")) == ["?"]
    plain + guessing + tab.screen()
  })

  expect screens.size == 6 and screens.all(screen => screen == screens[0])
}

test "your mask stays hidden while the rivals bet on at 16 without you" {
  screens = [2, 1, 3, 5, 8, 9].map(own => {
    tab = open_betting([own, 7, 4, 6], "rrrwr")
    expect tab.is_visible("Harlequin is thinking…")
    expect tab.texts(css(".portrait .rank")) == ["?", "7", "4", "6"]
    seen = tab.screen()
    tab.close()
    seen
  })

  expect screens.all(screen => screen == screens[0])
}

test "at any stake, in any dance and on anyone's turn, the screen is the same in any mask" {
  set_time_limit(3m)
  (tab, earlier_count) = (open_tab("/"), each(0..7))
  for i, betting in bettings_of_each_kind((earlier_count + 1) % 4) {
    // The guess of 5 is right in just one of the masks.
    (rivals, guess) = ([[7, 9, 3], [1, 2, 8]][i % 2], if i % 3 == 0 { some(5) } else { none })
    wagers = betting.moves.map(move => move.wager)
    screens = List.filled_by(9, n => n + 1).filter(own => not rivals.has(own)).map(own => {
      show_dance(tab, earlier_count, SavedDance {
        ranks: [own] + rivals,
        wagers,
        guess,
        has_whisper: true,
      })

      tab.screen()
    })

    expect screens[0].contains("Stake {betting.stake}") and screens.all(it => it == screens[0])
    expect tab.count(css(".odds")) == 6
  }
}

test "however the betting has ended, in any dance, the naming's screen is the same in any mask" {
  set_time_limit(3m)
  (tab, earlier_count) = (open_tab("/"), each(0..7))
  for i, betting in endings_of_each_kind((earlier_count + 1) % 4) {
    (rivals, guess) = ([[7, 9, 3], [1, 2, 8]][i % 2], if i % 3 == 0 { some(5) } else { none })
    wagers = betting.moves.map(move => move.wager)
    screens = List.filled_by(9, n => n + 1).filter(own => not rivals.has(own)).map(own => {
      show_dance(tab, earlier_count, SavedDance {
        ranks: [own] + rivals,
        wagers,
        guess,
        has_whisper: true,
        naming: :awaited,
      })

      tab.screen()
    })

    expect screens[0].contains("Name your mask") and screens.all(it => it == screens[0])
    expect tab.count(css(".odds")) == 6
  }
}

// Every style attribute at or below this element, each with its place.
fn styles_within(tab: BrowserTab, path: Str) -> Text {
  var styles = "{path} {tab.attribute(css(path), "style") else ""}\n"
  if tab.count(css("{path} [style]")) == 0 { return styles }
  for number in 1..=tab.count(css("{path} > *")) {
    child = "{path} > :nth-child({number})"
    if tab.count(css("{child}[style], {child} [style]")) > 0 {
      styles.add(styles_within(tab, child))
    }
  }

  styles
}

test "nor does any style" {
  set_time_limit(2m)
  styles = in_each_mask(
    each([7, 9, 3], [1, 2, 8]),
    each("rr", "rrrrsss"),
    tab => styles_within(tab, "body"),
  )
  expect styles[0].contains("translate") and styles.all(it => it == styles[0])
}
