// The save is damaged or lost, or the browser has no room for it.
import test_tabs { becomes_true, css, open_tab, wait }
import ./visits {
  is_at_naming, masked, open_ball, open_betting, saved_dances, store_ball, store_text,
}

with test_tabs

test "a damaged save gives a fresh invitation" {
  tab = open_ball([masked([1, 1, 8, 9], "")])
  expect tab.is_visible("Join the ball")
  store_text(tab, "not JSON")
  tab.reload()
  expect tab.is_visible("Join the ball")
}

test "joining keeps a copy of a save that can't be read, but not of one that breaks the rules" {
  (tab, is_readable) = (open_tab("/"), each(false, true))
  if is_readable {
    store_ball(tab, [masked([1, 1, 8, 9], "")])
  } else {
    store_text(tab, "not JSON")
  }

  tab.reload()
  tab.click("Join the ball")
  expect tab.stored(:unsent, "ball.unread") == if is_readable { none } else { some("not JSON") }
  expect tab.stored(:unsent, "ball.replaced") is none
}

test "if the save is lost, the next invitation doesn't bring back a deal that you've seen" {
  tab = open_tab("/")
  tab.click("Join the ball")
  seen = saved_dances(tab)[0].ranks
  if each(true, false) {
    store_text(tab, none)
  } else {
    store_ball(tab, [masked([1, 1, 8, 9], "")])
  }

  tab.click("Join the ball")
  expect saved_dances(tab)[0].ranks != seen
}

test "the game goes on when the browser won't save it" {
  tab = open_tab("/")
  tab.set_storage_full(true)
  tab.click("Join the ball")
  expect becomes_true(1m, () => tab.is_visible("Your wager"))
  tab.click(css("button.withdraw"))
  expect becomes_true(1m, () => is_at_naming(tab))
  tab.press("x")
  expect tab.is_visible("Next dance")
}

test "play that couldn't be saved isn't undone by the older save, and is saved once there's room" {
  tab = open_betting([2, 7, 4, 6], "sss")
  tab.set_storage_full(true)
  tab.click(css("button.stay"))
  wait(1m)
  expect tab.count(css(".wager-list li")) == 7
  tab.set_storage_full(false)
  tab.click(css("button.choice", showing: "jade 5"))
  expect saved_dances(tab)[0].wagers.size == 7

  // From then on, it takes care over other tabs' play again.
  newer = [masked([9, 8, 1, 3], "rss")]
  store_ball(tab, newer, is_heard: false)
  tab.click(css("button.withdraw"))
  expect saved_dances(tab) == newer
}
