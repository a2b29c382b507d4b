// The proof covers what the views are given. These cover what ends up on the screen, and
// test/hidden_mask.py compares every attribute of the built page as well.
import test_tabs { BrowserTab, css, open_tab }
import ./helpers { bettings_of_each_kind, endings_of_each_kind, letters_of }
import ./saved { SavedDance }
import ./visits { masked, open_ball, open_betting, store_ball, walkovers, whisper_switch }

with test_tabs

fn ranks_left_by(rivals: [Int]) -> List<Int> {
  List.filled_by(9, i => i + 1).filter(own => not rivals.has(own))
}

// Opens the second dance, in which Harlequin speaks first, once in each mask that you might wear.
fn in_each_mask(rivals: [Int], letters: Str, look: fn(BrowserTab) -> Text) -> List<Text> {
  ranks_left_by(rivals).map(own => {
    tab = open_ball(walkovers(1) + [masked([own] + rivals, letters)])
    seen = look(tab)
    tab.close()
    seen
  })
}

test "until the showdown, no screen depends on your mask, even once you have withdrawn" {
  set_time_limit(2m)

  // Between them, the two sets of rivals leave you each of the nine masks.
  (rivals, letters) = (each([7, 9, 3], [1, 2, 8]), each("rr", "rrw", "rrrrsss"))
  screens = in_each_mask(rivals, letters, tab => {
    plain = tab.screen()
    tab.click(whisper_switch())
    tab.click(css("button.choice", showing: "jade 5"))
    guessing = tab.screen()
    tab.click("Standings")
    expect tab.texts(css(".podium .you .rank")) == ["?"]
    plain + guessing + tab.screen()
  })

  expect screens.size == 6 and screens.all(screen => screen == screens[0])
}

test "your mask stays hidden while the rivals bet on at 16 without you" {
  screens = [2, 1, 3, 5, 8, 9].map(own => {
    tab = open_betting([own, 7, 4, 6], "rrrwr")
    expect tab.is_visible("Harlequin is thinking…")
    expect tab.texts(css(".portrait .rank")) == ["?", "7", "4", "6"]
    seen = tab.screen()
    tab.close()
    seen
  })

  expect screens.all(screen => screen == screens[0])
}

// Shows the dance that follows the earlier ones, after these wagers, in each mask that you might
// wear. The screens must all be the same, and this gives one. `variety` picks the rivals and the
// guess.
fn screen_in_any_mask(
  tab: BrowserTab,
  earlier: [SavedDance],
  betting: Betting,
  variety: Size,
) -> Text {
  // The guess of 5 is right in just one of the masks.
  rivals = [[7, 9, 3], [1, 2, 8]][variety % 2]
  guess = if variety % 3 == 0 { some(5) } else { none }
  screens = ranks_left_by(rivals).map(own => {
    dance = SavedDance { ..masked([own] + rivals, letters_of(betting)), guess, has_whisper: true }
    store_ball(tab, earlier + [dance])
    tab.screen()
  })

  expect screens.all(screen => screen == screens[0]) and tab.count(css(".odds")) == 6
  screens[0]
}

test "at any stake, in any dance and on anyone's turn, the screen is the same in any mask" {
  set_time_limit(3m)
  (tab, earlier) = (open_tab("/"), walkovers(each(0..7)))
  for i, betting in bettings_of_each_kind((earlier.size + 1) % 4) {
    expect screen_in_any_mask(tab, earlier, betting, i).contains("Stake {betting.stake}")
  }
}

test "however the betting has ended, in any dance, the naming's screen is the same in any mask" {
  set_time_limit(3m)
  (tab, earlier) = (open_tab("/"), walkovers(each(0..7)))
  for i, betting in endings_of_each_kind((earlier.size + 1) % 4) {
    expect screen_in_any_mask(tab, earlier, betting, i).contains("Name your mask")
  }
}

// Every style attribute at or below this element, each with its place.
fn styles_within(tab: BrowserTab, path: Str) -> Text {
  var styles = "{path} {tab.attribute(css(path), "style") else ""}\n"
  if tab.count(css("{path} [style]")) == 0 { return styles }
  for number in 1..=tab.count(css("{path} > *")) {
    child = "{path} > :nth-child({number})"
    if tab.count(css("{child}[style], {child} [style]")) > 0 {
      styles.add(styles_within(tab, child))
    }
  }

  styles
}

test "nor does any style" {
  set_time_limit(2m)
  styles = in_each_mask(
    each([7, 9, 3], [1, 2, 8]),
    each("rr", "rrrrsss"),
    tab => styles_within(tab, "body"),
  )
  expect styles[0].contains("translate") and styles.all(it => it == styles[0])
}
