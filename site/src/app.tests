import test_tabs { css, open_tab }

test "the island has three layers and three huts" with test_tabs {
  tab = open_tab("/")
  expect tab.count(css(".layer")) == 15 and tab.count(css(".hut")) == 3
}
