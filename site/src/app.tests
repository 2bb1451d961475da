import test_tabs { css, open_tab }

with test_tabs

test "the oak is drawn in tiles" {
  tab = open_tab("/")
  expect tab.count(css(".bark")) > 0
}
