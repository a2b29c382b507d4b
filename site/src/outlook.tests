// The proof covers what the views are given. These cover what ends up on the screen, and
// test/hidden_mask.py compares every attribute of the built page as well.
import test_tabs { BrowserTab, css }
import ./visits { danced, open_ball }

with test_tabs

// Opens the second dance, in which Harlequin speaks first, once in each mask that you might wear.
fn in_each_mask(rivals: [Int], letters: Str, look: fn(BrowserTab) -> Text) -> List<Text> {
  List.filled_by(9, i => i + 1).filter(own => not rivals.has(own)).map(own => {
    tab = open_ball([danced([1, 2, 3, 4], "www"), danced([own] + rivals, letters)])
    seen = look(tab)
    tab.close()
    seen
  })
}

test "until the showdown, no screen depends on your mask, even once you have withdrawn" {
  set_time_limit(2m)

  // Between them, the two sets of rivals leave you each of the nine masks.
  (rivals, letters) = (each([7, 9, 3], [1, 2, 8]), each("rr", "rrw"))
  screens = in_each_mask(rivals, letters, tab => {
    plain = tab.screen()
    tab.click("Whisper me the odds")
    tab.click(css("button.choice", showing: "jade 5"))
    guessing = tab.screen()
    tab.click("Standings")
    expect tab.texts(css(".podium .you .rank")) == ["?"]
    plain + guessing + tab.screen()
  })

  expect screens.size == 6 and screens.all(screen => screen == screens[0])
}

// Every style attribute at or below this element, each with its place.
fn styles_within(tab: BrowserTab, path: Str) -> Text {
  var styles = "{path} {tab.attribute(css(path), "style") else ""}\n"
  if tab.count(css("{path} [style]")) == 0 { return styles }
  for number in 1..=tab.count(css("{path} > *")) {
    child = "{path} > :nth-child({number})"
    if tab.count(css("{child}[style], {child} [style]")) > 0 {
      styles.add(styles_within(tab, child))
    }
  }

  styles
}

test "nor does any style" {
  set_time_limit(2m)
  styles = in_each_mask(each([7, 9, 3], [1, 2, 8]), "rr", tab => styles_within(tab, "body"))
  expect styles[0].contains("translate") and styles.all(it => it == styles[0])
}
