import random
import ./helpers { dance_of, deal_of }
import ./masks { Deal, Mask, all_masks, all_seats }

test "before any wager, the six unseen masks are equally likely" {
  guess = belief_of(dance_of([1, 7, 8, 9], ""), 1)
  expect all_masks.map(mask => guess.chance(mask)) == [0, 1667, 1667, 1667, 1667, 1667, 1667, 0, 0]
}

test "an honest raise is bad news about your mask, and a stay is good news" {
  (before, raised, stayed) = (score_after(""), score_after("r"), score_after("s"))
  expect raised < before - 1.0 and stayed > before + 1.0
}

fn score_after(letters: Str) -> F64 {
  belief_of(dance_of([9, 4, 2, 3], letters), 0).expected_score()
}

test "your own wager tells you nothing" {
  expect belief_of(dance_of([9, 4, 2, 3], "rsr"), 3) == belief_of(dance_of([9, 4, 2, 3], "rs"), 3)
}

test "each rival names by their belief after the last wager, even one who has withdrawn" {
  (own, letters, named) = each(
    (2, "rrrrsss", [none, some(4), some(3)]),
    (1, "rrrrsss", [some(2), some(5), some(2)]),
    (2, "rwrww", [some(3), some(4), some(6)]),
  )
  dance = dance_of([own, 7, 4, 6], letters)
  expect [1, 2, 3].map(rival => mask_to_name(dance, rival).map(mask => Int(mask.rank))) == named
}

// A slow model with no table. It asks "what would they have thought?" by plain recursion.
fn slow_belief(sight: Sight, played: Betting) -> Belief {
  var weights = [0.0; 9]
  for i, mask in all_masks {
    deal = sight.suppose(mask) else continue
    weights[i] = 1.0
    for count, move in played.moves {
      before = played.rewound(count)
      win_chance = slow_belief(deal.sight(move.seat), before).win_chance(before.is_in)
      odds = temperament_of(move.seat).odds(win_chance, before, move.seat)
      weights[i] *= max(odds.of(move.wager), 0.001)
    }
  }

  Belief(sight, weights)
}

test "the table agrees with reasoning it all out" {
  dance = dance_of(each([9, 4, 2, 3], [5, 2, 9, 1]), each("rsrw", "ssrs", "wrsr", "rwwrr"))
  seat = each(0..4)
  expect belief_of(dance, seat) == slow_belief(dance.deal.sight(seat), dance.betting)
}

type Style = reasons | always_raises | always_stays | ignores_wagers

fn choose(style: Style, dance: Dance) -> Wager {
  match style {
    :reasons => decide(dance, 0, 0.5)
    :always_raises if dance.betting.allows(:raise) => :raise
    :always_raises | :always_stays => :stay
    :ignores_wagers => {
      win_chance = Belief(dance.deal.sight(0), [1.0; 9]).win_chance(dance.betting.is_in)
      temperament_of(0).odds(win_chance, dance.betting, 0).pick(0.5)
    }
  }
}

fn play_dances(style: Style, count: Size) -> List<Dance> {
  List.filled_by(count, number => {
    var rng = random.stream(1, number)
    deal = deal_of(rng.sample(all_masks, 4).map(mask => mask.rank))
    var dance = Dance { deal, betting: Betting(number % 4), naming: :not_held }
    while dance.betting.turn is some(seat) {
      roll = rng.float()
      wager = if seat == 0 { choose(style, dance) } else { decide(dance, seat, roll) }
      expect dance.betting.play(seat, wager)
    }

    dance
  })
}

fn winnings(style: Style) -> Int { play_dances(style, 120).sum(dance => dance.gain(0)) }

test "reading the wagers pays better than ignoring them, and mindless play loses" {
  set_time_limit(5m)
  expect winnings(:reasons) > max(0, winnings(:ignores_wagers))
  expect winnings(:always_raises) < 0 and winnings(:always_stays) < 0
}
