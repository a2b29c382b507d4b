import test_tabs { becomes_true, css, open_tab, wait }
import ./saved { SavedDance }
import ./visits {
  after_namings, masked, open_ball, open_betting, open_showdown, stay_until_the_naming, walkovers,
  whisper_switch,
}

with test_tabs

test "the standings list each finished dance, and keep your present mask hidden" {
  // Harlequin names rightly in the first dance and wrongly in the second, and the Doctor wrongly in
  // both.
  finished = after_namings([
    SavedDance { ..masked([5, 2, 9, 1], "rswssss"), guess: 5 },
    SavedDance { ..masked([8, 2, 4, 9], "wwrw"), guess: 7 },
  ])
  tab = open_ball(finished + [masked([3, 4, 5, 6], "r")])
  tab.click("Standings")
  expect tab.texts(css(".headline")) == ["The night so far"]
  expect tab.texts(css(".standing")) == ["You 123", "Harlequin 120", "Contessa 116", "Doctor 108"]
  expect tab.texts(css(".podium .rank")) == ["?", "5", "4", "6"]
  expect tab.texts(css("tbody :is(th, td)")).join(" ")
    == "1 jade 5 ✓ +1 -2 +6 -5 2 jade 8 +3 -1 -5 -5"
  expect tab.is_visible("You guessed your mask in 1 of 2 dances.")
}

test "in mid-dance, the standings go by the purses, less the wagers and the whisper" {
  tab = open_betting([2, 7, 4, 6], "rrr")
  tab.click(css("button.choice", showing: "jade 5"))
  tab.click(whisper_switch())
  tab.click("Standings")
  expect tab.texts(css(".standing")) == ["Contessa 118", "You 117", "Harlequin 116", "Doctor 112"]
}

test "starting over in mid-ball asks first" {
  tab = open_ball(walkovers(1) + [masked([1, 2, 3, 4], "ss")])
  tab.click("Standings")
  tab.click("Start a new ball")
  tab.click("Keep dancing")
  expect tab.texts(css(".standing"))[0] == "You 122"
  tab.click("Start a new ball")
  tab.click("Leave")
  expect tab.is_visible("Dance 1 of 7") and tab.texts(css(".purse")) == List.filled(4, "119")
}

test "the richest win the night, together if they are level" {
  // In a walkover the last to speak wins, so six of them leave you and the Contessa 2 up. The
  // other two fall behind by naming wrongly.
  (last, said) = each(
    ("wsww", "You win the night"),
    ("wwsw", "Contessa wins the night"),
    ("www", "You and Contessa share the night"),
  )
  tab = open_ball(
    after_namings(List.filled(6, masked([2, 7, 4, 6], "www")) + [masked([2, 7, 4, 6], last)])
  )
  tab.click("See who won the night")
  expect tab.texts(css(".headline")) == [said]
}

test "a whole ball can be played, and then another begun" {
  set_time_limit(2m)
  tab = open_tab("/")
  tab.click("Join the ball")
  for number in 1..=7 {
    stay_until_the_naming(tab)
    tab.press("x")
    expect tab.texts(css(".purse, .dish b")).filter_map(text => text.to_int()).sum() == 480
    wait(1s)
    tab.click(if number < 7 { "Next dance" } else { "See who won the night" })
  }

  expect tab.count(css("dialog tbody tr")) == 7 and tab.texts(css(".dish b")) == ["0"]
  tab.click("Start a new ball")
  expect tab.is_visible("Dance 1 of 7") and becomes_true(1m, () => tab.is_visible("Your wager"))
}

test "a player who never guessed is told so" {
  tab = open_showdown([2, 7, 4, 6], "www")
  tab.click("Standings")
  expect tab.texts(css(".guesses")) == ["You made no guesses."]
}

test "the line about guesses goes by the finished dances, whichever of them had a guess" {
  set_time_limit(2m)

  // You wear the 2 each time, and have guessed it in a third dance that isn't over.
  guesses: [Int?; 2] = [each(none, some(2), some(5)), each(none, some(2), some(5))]
  finished =
    after_namings(guesses.map(guess => SavedDance { ..masked([2, 7, 4, 6], "www"), guess }))
  tab = open_ball(finished + [SavedDance { ..masked([2, 7, 4, 6], "s"), guess: 2 }])
  tab.click("Standings")
  said = match guesses {
    [none, none] => "You made no guesses."
    [some(2), some(2)] => "You guessed your mask in 2 of 2 dances."
    [some(2), _] | [_, some(2)] => "You guessed your mask in 1 of 2 dances."
    else => "You guessed your mask in 0 of 2 dances."
  }

  expect tab.texts(css(".guesses")) == [said]
}

test "nothing is said of guesses until a dance has finished" {
  tab = open_ball([masked([2, 7, 4, 6], "sss")])
  tab.click("Standings")
  expect tab.is_visible("No dance has finished yet.") and tab.count(css(".guesses")) == 0
}
