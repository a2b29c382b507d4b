import test_tabs { BrowserTab, becomes_true, css, open_tab, wait }
import ./saved { SavedDance }
import ./visits { danced, open_ball }

with test_tabs

test "the standings list each finished dance, and keep your present mask hidden" {
  tab = open_ball([
    SavedDance { ..danced([5, 2, 9, 1], "rswssss"), guess: 5 },
    SavedDance { ..danced([8, 2, 4, 9], "wwrw"), guess: 7 },
    danced([3, 4, 5, 6], "r"),
  ])
  tab.click("Standings")
  expect tab.texts(css(".headline")) == ["The night so far"]
  expect tab.texts(css(".standing")) == ["You 123", "Harlequin 120", "Contessa 116", "Doctor 116"]
  expect tab.texts(css(".podium .rank")) == ["?", "5", "4", "6"]
  expect tab.texts(css("tbody :is(th, td)")).join(" ")
    == "1 jade 5 ✓ +1 -2 +2 -1 2 jade 8 +3 -1 -1 -1"
  expect tab.is_visible("You guessed your mask in 1 of 2 dances.")
}

test "starting over in mid-ball asks first" {
  tab = open_ball([danced([1, 2, 3, 4], "www"), danced([1, 2, 3, 4], "ss")])
  tab.click("Standings")
  tab.click("Start a new ball")
  tab.click("Keep dancing")
  expect tab.texts(css(".standing"))[0] == "You 122"
  tab.click("Start a new ball")
  tab.click("Leave")
  expect tab.is_visible("Dance 1 of 7") and tab.texts(css(".purse")) == List.filled(4, "119")
}

test "the richest win the night, together if they are level" {
  // In a walkover the last to speak wins, so six of them leave you and the Contessa 2 up.
  (last, said) = each(
    ("wsww", "You win the night"),
    ("wwsw", "Contessa wins the night"),
    ("www", "You, Contessa and Harlequin share the night"),
  )
  tab = open_ball(List.filled(6, danced([1, 2, 3, 4], "www")) + [danced([1, 2, 3, 4], last)])
  tab.click("See who won the night")
  expect tab.texts(css(".headline")) == [said]
}

fn stay_to_the_end(tab: BrowserTab) {
  loop {
    expect becomes_true(1m, () => tab.is_visible("Your wager") or tab.is_visible(css(".verdict")))
    if tab.is_visible(css(".verdict")) { return }
    tab.click(css("button.stay"))
  }
}

test "a whole ball can be played, and then another begun" {
  set_time_limit(2m)
  tab = open_tab("/")
  tab.click("Join the ball")
  for number in 1..=7 {
    stay_to_the_end(tab)
    expect tab.texts(css(".purse")).filter_map(text => text.to_int()).sum() == 480
    wait(1s)
    tab.click(if number < 7 { "Next dance" } else { "See who won the night" })
  }

  expect tab.count(css("tbody tr")) == 7
  tab.click("Start a new ball")
  expect tab.is_visible("Dance 1 of 7") and becomes_true(1m, () => tab.is_visible("Your wager"))
}

test "a player who never guessed is told so" {
  tab = open_ball([danced([2, 7, 4, 6], "www")])
  tab.click("Standings")
  expect tab.texts(css(".guesses")) == ["You made no guesses."]
}
