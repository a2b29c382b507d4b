// The ball is open in several tabs, which share one save.
import json
import test_tabs { css }
import ./saved { SavedBall }
import ./visits { danced, open_dance, saved_dances }

with test_tabs

test "a tab that has missed four dances doesn't save over them" {
  tab = open_dance([2, 7, 4, 6], "sss")
  later = List.filled(4, danced([2, 7, 4, 6], "www")) + [danced([1, 7, 4, 6], "sss")]
  tab.store(:local, "ball", json.encode(SavedBall { dances: later }), is_heard: false)
  tab.click(css("button.stay"))
  expect saved_dances(tab) == later and tab.is_visible("Dance 5 of 7")
}
