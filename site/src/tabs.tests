// The ball is open in several tabs, which share one save.
import test_tabs { becomes_true, css, open_tab, wait }
import ./saved { SavedDance }
import ./visits {
  after_namings, choose_in, is_at_naming, masked, open_ball, open_betting, open_naming, purses,
  saved_dances, store_ball, walkovers,
}

with test_tabs

test "a tab that has missed four dances doesn't save over them" {
  tab = open_betting([2, 7, 4, 6], "sss")
  later = walkovers(4) + [masked([1, 7, 4, 6], "sss")]
  store_ball(tab, later, is_heard: false)
  tab.click(css("button.stay"))
  expect saved_dances(tab) == later and tab.is_visible("Dance 5 of 7")
}

type Change = join | wager | guess | rival | pass | next_dance | new_ball

test "no change is made to a ball that has been replaced, and the tab catches up instead" {
  set_time_limit(2m)
  change = each(Change.all)
  tab = open_ball(match change {
    :join => []
    :wager | :guess => [masked([2, 7, 4, 6], "sss")]
    :rival => [masked([2, 7, 4, 6], "s")]
    :pass => [masked([2, 7, 4, 6], "www")]
    :next_dance => walkovers(1)
    :new_ball => walkovers(7)
  })

  // It's your turn in each of these, so nothing should happen until you wager.
  (count, letters) = each((0, "rss"), (1, "rs"))
  newer = walkovers(count) + [masked([9, 8, 1, 3], letters)]
  store_ball(tab, newer, is_heard: false)
  match change {
    :join => tab.click("Join the ball")
    :wager => tab.press("r")
    :guess => tab.click(css("button.choice", showing: "jade 5"))
    :rival => {}
    :pass => tab.press("x")
    :next_dance => tab.click("Next dance")
    :new_ball => {
      tab.click("See who won the night")
      tab.click("Start a new ball")
    }
  }

  wait(1m)
  expect saved_dances(tab) == newer
  expect tab.texts(css(".guest .rank")) == ["?", "8", "1", "3"]
  tab.click(css("button.withdraw"))
  expect saved_dances(tab).last()?.wagers.last() == :withdraw
}

test "a second tab shows your naming, and can't choose again" {
  (first, second) = (open_naming([2, 7, 4, 6], "rrrrsss"), open_tab("/"))
  choose_in(first, "jade 2", "m")
  saved = saved_dances(first)
  for key in ["x", "m"] { second.press(key) }
  expect saved_dances(first) == saved and first.screen() == second.screen()
  expect purses(second) == "106 168 106 100"
}

test "nor can a tab that hasn't heard of the naming, whatever it tries" {
  tab = open_ball([SavedDance { ..masked([2, 7, 4, 6], "rrrrsss"), guess: 5 }])
  named = after_namings([SavedDance { ..masked([2, 7, 4, 6], "rrrrsss"), guess: 2 }], choice: :name)
  store_ball(tab, named, is_heard: false)
  if each(none, some("m"), some("x")) is some(key) {
    tab.press(key)
  } else {
    tab.click(css("button.choice", showing: "jade 8"))
  }

  expect saved_dances(tab) == named and purses(tab) == "106 168 106 100"
}

test "whichever tab is closed, the rivals go on in those that are left" {
  set_time_limit(2m)
  tabs = [open_betting([2, 7, 4, 6], "sss"), open_tab("/"), open_tab("/")]
  (played, closed) = (each(0..3), each(0..3))
  tabs[played].click(css("button.stay"))
  tabs[closed].close()
  left = tabs[(closed + 1) % 3]
  expect becomes_true(10s, () => left.is_visible("Your wager"))
  expect left.count(css(".wager-list li")) == 7 and left.screen() == tabs[(closed + 2) % 3].screen()
}

test "a rival takes her usual pause in the tab that you play in, though another is open" {
  tabs = [open_betting([2, 7, 4, 6], "sss"), open_tab("/")]
  tab = tabs[each(0..2)]
  tab.click(css("button.stay"))
  wait(1250ms)
  expect tab.count(css(".wager-list li")) == 4
  wait(100ms)
  expect tab.count(css(".wager-list li")) == 5
}

test "a rival still wagers if the tab catches up with a ball in which it's her turn again" {
  tab = open_betting([2, 7, 4, 6], "s")
  newer = each(SavedDance { ..masked([2, 7, 4, 6], "s"), guess: 5 }, masked([9, 8, 1, 3], "s"))
  store_ball(tab, [newer], is_heard: false)
  expect becomes_true(1m, () => tab.is_visible("Your wager"))
  expect saved_dances(tab).map(dance => SavedDance { ..dance, wagers: newer.wagers }) == [newer]
}

type Upset = heard_save | missed_save | lost_dice | full_storage | reload | new_tab | hidden

test "whatever upsets a rival's pause, the dance goes on" {
  set_time_limit(2m)

  // You're out of this one, so it should reach the naming with no help.
  tab = open_betting([2, 7, 4, 6], "rssw")
  same_wagers = [masked([9, 8, 1, 3], "rssw")]
  wait(each(0ms, 700ms, 1s))
  match each(Upset.all) {
    :heard_save => store_ball(tab, same_wagers)
    :missed_save => store_ball(tab, same_wagers, is_heard: false)
    :lost_dice => tab.store(:local, "dice_holder", none)
    :full_storage => tab.set_storage_full(true)
    :reload => tab.reload()
    :new_tab => open_tab("/").close()
    :hidden => tab.hide()
  }

  wait(30s)
  tab.show()
  expect is_at_naming(tab)
}

test "two tabs play the same ball, and no rival speaks twice" {
  first = open_betting([2, 7, 4, 9], "")
  second = open_tab("/")
  wait(1m)
  expect first.count(css(".speech")) == 3 and first.screen() == second.screen()
  second.click(css("button.withdraw"))
  wait(1m)
  expect is_at_naming(first) and first.screen() == second.screen()
  first.press("x")
  expect first.is_visible("Next dance") and first.screen() == second.screen()
}
