import ./helpers { dance_of, deal_of }

test "the replay shows the very beliefs that the guests acted on" {
  dance = dance_of([5, 2, 9, 1], "rswsrsrss")
  frames = frames_of(dance)
  expect frames.size == 10
  for count, frame in frames {
    then = Dance { ..dance, betting: dance.betting.rewound(count) }
    for seat in all_seats {
      expect frame.thoughts[seat].after == minds.belief_of(then, seat)
      expect frame.thoughts[seat].before == frames[max(count - 1, 0)].thoughts[seat].after
    }
  }
}

test "a raise in the face of an unbeatable mask is called a bluff" {
  expect frames_of(dance_of([9, 2, 3, 1], "r"))[1]
    .commentary()
    .starts_with("A bluff! Contessa reckoned the chance of winning at 0%.")
  expect frames_of(dance_of([1, 9, 2, 3], "r"))[1]
    .commentary()
    .starts_with("Contessa reckoned the chance of winning at 100%.")
}

test "a musing sums up the belief" {
  (weights, said) = each(
    ([1, 1, 1, 1, 1, 1], "I could be anything."),
    ([1, 1, 1, 1, 95, 1], "Surely I'm the 5."),
    ([1, 10, 1, 1, 1, 1], "Probably the 2…"),
    ([1, 7, 1, 1, 1, 9], "The 6, or the 2?"),
    ([1, 1, 1, 9, 9, 9], "Something rather fine…"),
    ([9, 9, 9, 1, 1, 1], "Something humble, I fear."),
  )
  var by_rank = [0.0; 9]
  for i, weight in weights { by_rank[i] = F64(weight) }
  expect musing(Belief(deal_of([1, 7, 8, 9]).sight(0), by_rank)) == said
}
