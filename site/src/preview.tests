import test_tabs { becomes_true, css, wait }
import ./helpers {
  by_color, has_acorn, marks, oak_on, open_chalking, open_with, saved_oak, sketched, work_leftward,
}
import ./starters

with test_tabs

const on_trunk = ":is(.preview, .set, .rattling, .airborne) .acorn"

test "the preview fills every hole and mark, while the real oak waits as it was" {
  set_time_limit(120s)
  tab = open_with(sketched(starters.first_oak(), [0, 1]))
  facts = css(".date, .news, .tally")
  (real_facts, real_oak) = (tab.texts(facts), saved_oak(tab))
  tab.click("See it ripe")
  expect by_color(tab, on_trunk) == [99, 83, 71, 40] and tab.is_visible("Preview.")
  wait(1m)
  expect tab.texts(facts) == real_facts and saved_oak(tab) == real_oak
  expect tab.is_visible("The picture ripens in 31 days.")
  tab.click("See it ripe")
  expect by_color(tab, on_trunk) == [74, 48, 11, 0] and marks(tab) == [0, 2, 0, 0]
  expect not tab.is_visible("Preview.") and becomes_true(2s, () => tab.is_visible("16 October"))
}

test "chalking goes on in the preview, until skipping ahead ends it" {
  tab = open_chalking(oak_on(0, []))
  for key in ["v", "3"] { tab.press(key) }

  work_leftward(tab, 2)
  tab.click("Undo")
  expect by_color(tab, on_trunk) == [0, 0, 1, 0] and has_acorn(tab, ".preview .russet", 375, 476)
  tab.click("Skip to the ripe days")
  expect not tab.is_checked("See it ripe") and tab.count(css(on_trunk)) == 0
  expect marks(tab) == [0, 0, 1, 0]
}

test "no real acorn rattles or flies across the preview" {
  tab = open_with(oak_on(74, [:green, :gold]))
  expect becomes_true(1s, () => tab.count(css(".rattling")) == 1)
  tab.click("See it ripe")
  always(() => by_color(tab, on_trunk) == [1, 1, 0, 0], () => wait(4s))
}
