import test_tabs { css, open_tab }

test "every mask shows but your own" with test_tabs {
  ranks = open_tab("/").texts(css(".portrait .rank"))
  expect ranks.size == 4 and ranks[0] == "?" and Set.of(ranks).size == 4
}
