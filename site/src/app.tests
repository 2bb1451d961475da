import test_tabs { becomes_true, css, open_tab }
import ./helpers { by_color, has_acorn, oak_on, open_with }

with test_tabs

test "a first visit finds the owl half filled" {
  tab = open_tab("/")
  expect tab.count(css(".bark")) > 0
  expect by_color(tab, ".holes .hole") == [99, 81, 71, 40]

  // Of the first picking of 40, 11 are russet. Of the second, 19 of 71 are gold. 22 of the third
  // have come.
  expect by_color(tab, ".set .acorn") == [22 + 52, 19 + 29, 11, 0]
}

test "an acorn is drawn in its hole, smaller and yellower as the days pass" {
  tab = open_with(oak_on(15, [:brown, :green]))
  nut = css(".set .acorn")
  expect has_acorn(tab, ".set .green", 90, 190)
  expect tab.attribute(nut, "fill") == "hsl(98 56% 37%)"
  expect (tab.attribute(nut, "transform") else "").contains("scale(1.43)")
  expect becomes_true(10s, () => tab.attribute(nut, "fill") == "hsl(88 61% 39%)")
  expect (tab.attribute(nut, "transform") else "").contains("scale(1.345)")
}
