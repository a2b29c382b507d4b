import test_tabs { css }
import ./visits { masked, open_ball, walkovers }

with test_tabs

test "before any wager, the list says who speaks first" {
  (earlier_count, said, prompt) = each(
    (0, "Contessa speaks first.", "Contessa is thinking…"),
    (3, "You speak first.", "Your wager"),
  )
  tab = open_ball(walkovers(earlier_count) + [masked([2, 7, 4, 6], "")])
  expect tab.texts(css(".panel:has(.wager-list) :is(h2, p)")) == ["The wagers", said]
  expect tab.texts(css(".prompt")) == [prompt]
}
