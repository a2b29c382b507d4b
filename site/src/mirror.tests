import test_tabs { css, wait }
import ./visits { open_betting, open_showdown, whisper_switch }

with test_tabs

fn choice(name: Str) -> Text { css("button.choice", showing: name) }

test "each mask says how it would fare against those still in" {
  // The Contessa's 7 scores 11 only if you wear ruby, and Harlequin's 13 has withdrawn.
  tab = open_betting([2, 7, 9, 3], "rws")
  expect tab.texts(css(".prospect")).join(", ")
    == "loses with 5, loses with 2, in sight, loses with 8, loses with 5, wins with 10, "
      + "in sight, wins with 8, in sight"
  expect tab.texts(css(".wager-list li"))
    == ["Contessa raises to 2", "Harlequin withdraws", "Doctor stays at 2"]
}

test "trying on a mask shows the scores that it would give, until it's taken off" {
  tab = open_betting([2, 7, 9, 3], "sss")
  tab.click(choice("ruby 4"))
  tab.reload()
  expect tab.texts(css(".portrait .rank"))[0] == "4?"
  expect tab.texts(css(".score")) == ["4 + 4 = 8", "7 + 4 = 11", "9 + 4 = 13", "3 + 4 = 7"]
  tab.click(choice("ruby 4"))
  expect tab.texts(css(".score")) == ["?", "7 or 11", "9 + 4 = 13", "3 + 4 = 7"]
}

test "a screen reader is told each guest's mask, and that yours is a guess" {
  tab = open_betting([2, 7, 4, 6], "rrr")
  tab.click(choice("jade 5"))
  expect [".you", ".contessa", ".harlequin", ".doctor"].map(it => tab.name_of(css(".portrait{it}")))
    == ["You: perhaps jade 5", "Contessa: ruby 7", "Harlequin: ruby 4", "Doctor: azure 6"]
}

test "the showdown judges your guess, and the next dance forgets it" {
  (guess, verdict) = each(
    ("jade 2", "You wore the jade 2, just as you guessed!"),
    ("jade 5", "You wore the jade 2, though you guessed the jade 5."),
  )
  tab = open_betting([2, 7, 9, 3], "rww")
  tab.click(choice(guess))
  tab.click(css("button.withdraw"))
  tab.press("x")
  expect tab.texts(css(".own-mask")) == [verdict] and tab.texts(css(".portrait .rank"))[0] == "2"
  wait(1s)
  tab.click("Next dance")
  expect tab.texts(css(".portrait .rank"))[0] == "?"
}

test "the odds are whispered only if you ask" {
  tab = open_betting([2, 7, 9, 3], "")
  expect tab.count(css(".odds")) == 0
  tab.click(whisper_switch())
  expect tab.texts(css(".odds")) == List.filled(6, "17%")
}

test "the screen is the same whichever mask you wear" {
  screens = [1, 8].map(own => {
    tab = open_betting([own, 7, 9, 3], "rsr")
    tab.click(whisper_switch())
    tab.click(choice("jade 8"))
    tab.screen()
  })

  expect screens[0] == screens[1]
}

test "a double click on a mask leaves it on" {
  tab = open_betting([2, 7, 9, 3], "sss")
  tab.double_click(choice("ruby 4"))
  expect tab.texts(css(".portrait .rank"))[0] == "4?"
}

test "a double click on Next dance doesn't guess the mask that takes its place" {
  tab = open_showdown([2, 7, 9, 3], "rwww")
  tab.double_click("Next dance")
  expect tab.is_visible("Dance 2 of 7") and tab.texts(css(".portrait .rank"))[0] == "?"
}

test "the whispered odds follow the wagers" {
  // These were worked out apart from this program, by Bayes' rule.
  tab = open_betting([2, 7, 4, 6], "r")
  tab.click(whisper_switch())
  expect tab.texts(css(".odds")) == ["10%", "54%", "3%", "29%", "3%", "1%"]
}

test "after you withdraw, the masks still say which would have won" {
  tab = open_betting([2, 7, 9, 3], "rwsw")
  expect tab.texts(css(".prospect.win")) == ["wins with 10", "wins with 8"]
}
