// A test's random numbers are the same on every run. The limits here are wide enough that a fair
// page would meet them with almost any others.
import json
import test_tabs { BrowserTab, open_tab }
import ./masks { all_seats }
import ./visits { danced, saved_dances }

with test_tabs

type Occasion = first_visit | next_dance | new_ball

fn deal_on(tab: BrowserTab, occasion: Occasion) -> List<Int> {
  finished = danced([1, 2, 3, 4], "www")
  match occasion {
    :first_visit => {
      tab.store(:local, "ball", none)
      tab.reload()
      tab.click("Join the ball")
    }
    :next_dance => {
      tab.store(:local, "ball", json.encode(SavedBall { dances: [finished] }))
      tab.click("Next dance")
    }
    :new_ball => {
      tab.store(:local, "ball", json.encode(SavedBall { dances: List.filled(7, finished) }))
      tab.click("See who won the night")
      tab.click("Start a new ball")
    }
  }

  saved_dances(tab).last()?.ranks else panic("nothing was dealt")
}

test "each deal is a fresh one, from the whole box" {
  set_time_limit(3m)
  (tab, occasion) = (open_tab("/"), each(Occasion.first_visit, :next_dance, :new_ball))
  deals = List.filled_by(36, _ => deal_on(tab, occasion))

  // There are 3,024 deals, so few should come twice, and each guest should wear most of the masks.
  expect Set.of(deals).size >= 33
  for seat in all_seats { expect Set.of(deals.map(ranks => ranks[seat])).size >= 7 }
  for rank in 1..=9 { expect 6 <= deals.count(ranks => ranks.has(rank)) <= 27 }
}
