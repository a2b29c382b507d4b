import test_tabs { BrowserTab, css }
import ./pointers { is_in_window }
import ./saved { SavedDance }
import ./visits {
  add_dance, choose_in, masked, open_ball, open_naming, purses, walkovers, whisper_switch,
}

with test_tabs

fn namings(tab: BrowserTab) -> List<Text> {
  tab.texts(css(".result tbody :is(th, td)")).chunks(3).map(row => row.join(" "))
}

test "the showdown shows each naming or pass, what it gained or lost, and what stays in the dish" {
  (own, letters, key, rows, said) = each(
    (
      2,
      "rrrrsss",
      "m",
      [
        "You jade 2, right +2",
        "Contessa passed 0",
        "Harlequin ruby 4, right +2",
        "Doctor azure 3, wrong -4",
      ],
      "You and Harlequin take 6 each from the dish of 12. Nothing stays in the dish.",
    ),
    (
      2,
      "rrrrsss",
      "x",
      [
        "You passed 0",
        "Contessa passed 0",
        "Harlequin ruby 4, right +4",
        "Doctor azure 3, wrong -4",
      ],
      "Harlequin takes the dish of 8. Nothing stays in the dish.",
    ),
    (
      1,
      "rrrrsss",
      "x",
      [
        "You passed 0",
        "Contessa jade 2, wrong -4",
        "Harlequin jade 5, wrong -4",
        "Doctor jade 2, wrong -4",
      ],
      "Nobody named rightly. 12 chips stay in the dish.",
    ),
    (
      2,
      "rwrww",
      "m",
      [
        "You jade 2, right +1",
        "Contessa azure 3, wrong -4",
        "Harlequin ruby 4, right +1",
        "Doctor azure 6, right +1",
      ],
      "You, Harlequin and Doctor take 5 each from the dish of 16. 1 chip stays in the dish.",
    ),
  )
  tab = open_naming([own, 7, 4, 6], letters)
  expect namings(tab).is_empty()
  choose_in(tab, "jade 2", key)
  expect namings(tab).join("; ") == rows.join("; ") and tab.texts(css(".shares")) == [said]
}

test "the last showdown says how the rest of the dish was split" {
  tab = open_naming([2, 7, 4, 6], "rwrww")
  choose_in(tab, "jade 2", "m")
  for _ in 2..=7 {
    add_dance(tab, [2, 7, 4, 6], "www")
    tab.press("x")
  }

  expect namings(tab)[2..] == ["Harlequin azure 9, wrong -4", "Doctor ruby 1, wrong -4"]
  expect tab.texts(css(".shares")) == [
    "Nobody named rightly. The dish's last 49 chips are split: You 12, Contessa 12, Harlequin 12, Doctor 13.",
  ]
}

test "a last odd chip goes furthest to the right" {
  // These namings are set by hand, so that three share a dish of 16.
  named = SavedDance {
    ..masked([2, 7, 4, 6], "www"),
    guess: 2,
    naming: :made([some(2), some(7), some(4), some(1)]),
  }

  tab = open_ball(walkovers(6) + [named])
  expect tab.texts(css(".shares"))[0]
    .ends_with("The dish's last chip is split: You 0, Contessa 0, Harlequin 0, Doctor 1.")
}

test "the pot's chips are told apart from the dish's, and the replay has the same steps" {
  tab = open_naming([2, 7, 4, 6], "rrrrsss")
  choose_in(tab, "jade 2", "m")
  expect tab.texts(css(".verdict")) == ["Contessa takes 64 chips with a score of 11"]
  expect tab.texts(css(".wagered")) == ["loses 16", "takes 64", "loses 16", "loses 16"]
  tab.type("Wager to replay", "6")
  expect purses(tab) == "104 104 104 112" and namings(tab).size == 4
  tab.press("right")
  expect tab.is_visible("7 of 7") and purses(tab) == "106 168 106 100"
}

test "at 360×640, you can read how your naming went with no scrolling, all through the replay" {
  set_time_limit(3m)
  (mask, key, said) = each(
    ("jade 2", "m", "Your naming was right: +3"),
    ("azure 9", "m", "Your naming was wrong: -4"),
    ("jade 2", "x", "You passed the naming"),
  )
  tab = open_naming([2, 7, 4, 6], "rrrrsss")
  tab.resize(360, 640)
  tab.click(whisper_switch())
  row = tab.bounding_box(css(".dish"))
  choose_in(tab, mask, key)
  for _ in 0..=8 {
    expect tab.texts(css(".own-naming")) == [said] and tab.bounding_box(css("h1")).y >= 0.0
    expect is_in_window(tab.bounding_box(css(".own-naming")), 360, 640)

    // It fits in the dish's row, so it doesn't push the replay's controls down.
    expect tab.bounding_box(css(".dish")).height == row.height
    expect tab.bounding_box(css(".own-naming")).height <= row.height
    tab.press("right")
  }
}
