// A test's random numbers are the same on every run. The limits here are wide enough that a fair
// page would meet them with almost any others.
import test_tabs { BrowserTab, css, open_tab, wait }
import ./dance { player }
import ./helpers { bettings_of_each_kind, dance_of, deal_of, letters_of }
import ./masks { Deal, all_masks, all_seats }
import ./minds
import ./saved { SavedDance }
import ./temperament { temperament_of }
import ./visits {
  after_namings, is_at_naming, masked, open_betting, saved_dances, store_ball, store_text,
  walkovers,
}

with test_tabs

type Occasion = first_visit | next_dance | new_ball

fn deal_on(tab: BrowserTab, occasion: Occasion) -> List<Int> {
  match occasion {
    :first_visit => {
      store_text(tab, none)
      tab.reload()
      tab.click("Join the ball")
    }
    :next_dance => {
      store_ball(tab, walkovers(1))
      wait(1s)
      tab.click("Next dance")
    }
    :new_ball => {
      store_ball(tab, walkovers(7))
      wait(1s)
      tab.click("See who won the night")
      tab.click("Start a new ball")
    }
  }

  saved_dances(tab).last()?.ranks else panic("nothing was dealt")
}

test "each deal is a fresh one, from the whole box" {
  set_time_limit(3m)
  (tab, occasion) = (open_tab("/"), each(Occasion.first_visit, :next_dance, :new_ball))
  deals = List.filled_by(36, _ => deal_on(tab, occasion))

  // There are 3,024 deals, so few should come twice, and each guest should wear most of the masks.
  expect Set.of(deals).size >= 33
  for seat in all_seats { expect Set.of(deals.map(ranks => ranks[seat])).size >= 7 }
  for rank in 1..=9 { expect 6 <= deals.count(ranks => ranks.has(rank)) <= 27 }
}

// Sets the dance up, and gives the wager that the next rival makes in it.
fn next_wager(tab: BrowserTab, deal: Deal, letters: Str) -> Wager {
  ranks = deal.worn.map(mask => Int(mask.rank))
  store_ball(tab, [masked(ranks, letters)])

  // Her pause would be a tell too, if it varied.
  wait(1250ms)
  expect saved_dances(tab)[0].wagers.size == letters.size
  wait(100ms)
  expect tab.count(css(".wager-list li")) == letters.size + 1
  saved_dances(tab)[0].wagers[letters.size]
}

test "each rival wagers at her temperament's odds, whichever mask she wears" {
  set_time_limit(3m)

  // In each of these she is torn, so that no wager has odds of over 60%.
  (seat, ranks, letters) =
    each((1, [6, 1, 7, 4], "sssr"), (2, [4, 5, 1, 6], "r"), (3, [3, 6, 7, 1], "sr"))
  torn = dance_of(ranks, letters)
  win_chance = minds.belief_of(torn, seat).win_chance(torn.betting.is_in)
  odds = temperament_of(seat).odds(win_chance, torn.betting, seat)

  tab = open_tab("/")
  var made = List<Wager>()
  for deal in all_masks.filter_map(mask => torn.deal.sight(seat).suppose(mask)) {
    in_this_mask = List.filled_by(16, _ => next_wager(tab, deal, letters))
    expect Set.of(in_this_mask).size > 1
    made.extend(in_this_mask)
  }

  for wager in Wager.all {
    expected = F64(made.size) * odds.of(wager)
    deviation = (expected * (1.0 - odds.of(wager))).sqrt()
    expect (F64(made.count(it => it == wager)) - expected).abs() <= 3.5 * deviation + 1.0
  }
}

test "once you have withdrawn, a rival's pause is shorter, and still the same in any mask" {
  set_time_limit(2m)

  // It's the Contessa's turn, and this changes first your mask and then hers.
  (tab, sight) = (open_tab("/"), deal_of([2, 7, 4, 6]).sight(each(0, 1)))
  for deal in all_masks.filter_map(mask => sight.suppose(mask)) {
    ranks = deal.worn.map(mask => Int(mask.rank))
    store_ball(tab, [masked(ranks, "rssw")])
    wait(700ms)
    expect saved_dances(tab)[0].wagers.size == 4
    wait(100ms)
    expect saved_dances(tab)[0].wagers.size == 5
  }
}

test "at a stake of 8, the Contessa's pause is the same whether you wear the 2 or the 9" {
  tab = open_betting([each(2, 9), 7, 4, 6], "rrr")
  tab.click(css("button.stay"))
  wait(1250ms)
  expect saved_dances(tab)[0].wagers.size == 4
  wait(100ms)
  expect saved_dances(tab)[0].wagers.size == 5
}

test "at any stake and in any dance, a rival's pause is the same whoever wears which mask" {
  set_time_limit(3m)
  (tab, earlier_count) = (open_tab("/"), each(0..7))
  (earlier, rival) = (walkovers(earlier_count), earlier_count % 3 + 1)
  bettings = bettings_of_each_kind((earlier_count + 1) % 4).filter(it => it.turn == rival)

  // That's five stakes, with you in and out.
  expect bettings.size == 10
  for betting in bettings {
    (letters, pause) = (letters_of(betting), if betting.is_in[player] { 1300ms } else { 750ms })

    // Each guest wears each mask once, and the guess of 5 is right once.
    for shift in 0..9 {
      ranks = all_seats.map(seat => (shift + 2 * seat) % 9 + 1)
      store_ball(tab, earlier + [SavedDance { ..masked(ranks, letters), guess: 5 }])
      wait(pause - 20ms)
      expect saved_dances(tab)[earlier_count].wagers.size == letters.size
      wait(25ms)
      expect saved_dances(tab)[earlier_count].wagers.size == letters.size + 1
    }
  }
}

test "a right guess is still in the standings after the next dance and a reload" {
  tab = open_betting([2, 7, 4, 6], "rww")
  tab.click(css("button.choice", showing: "jade 2"))
  tab.click(css("button.withdraw"))
  tab.press("x")
  wait(1s)
  tab.click("Next dance")
  tab.reload()
  tab.click("Standings")
  expect tab.texts(css("tbody :is(th, td)"))[..2] == ["1", "jade 2 ✓"]
  expect tab.is_visible("You guessed your mask in 1 of 1 dance.")
}

// Stays, or waits for a rival, and gives the wager that the page then shows.
fn play_on(tab: BrowserTab) -> Wager {
  if tab.is_visible("Your wager") { tab.press("s") } else { wait(1301ms) }
  said = tab.texts(css(".speech:not(.earlier) b"))[0].lower_ascii()
  Wager.all.first_where(wager => said.starts_with(wager.name)) else panic("nobody wagered")
}

test "at any stake and in any dance, each change is saved with all before it, and outlasts a reload" {
  set_time_limit(3m)
  (tab, earlier_count) = (open_tab("/"), each(0..7))
  earlier = after_namings(List.filled_by(earlier_count, i => SavedDance {
    ..masked([i + 1, 7, 8, 9], ["rrrrsss", "rswssss", "www"][i % 3]),
    guess: if i % 2 == 0 { i + 1 } else { 1 },
  }))

  bettings = bettings_of_each_kind((earlier_count + 1) % 4).filter(it => it.turn == player)
  expect bettings.size == 5
  for betting in bettings {
    var dance = masked([2, 7, 4, 6], letters_of(betting))
    store_ball(tab, earlier + [dance])
    tab.click(css("button.choice", showing: "jade 5"))
    dance.guess = 5
    expect saved_dances(tab) == earlier + [dance]
    while not is_at_naming(tab) {
      dance.wagers.push(play_on(tab))
      expect saved_dances(tab) == earlier + [dance]
    }

    tab.press("x")
    dance.naming = saved_dances(tab)[earlier_count].naming
    expect dance.naming is :made([none, _, _, _])
    expect saved_dances(tab) == earlier + [dance]
    if earlier_count < 6 { tab.press("n") }
    (shown, saved) = (tab.screen(), saved_dances(tab))
    expect saved.size == min(earlier_count + 2, 7) and saved[..=earlier_count] == earlier + [dance]
    tab.reload()
    expect tab.screen() == shown and saved_dances(tab) == saved
  }
}
