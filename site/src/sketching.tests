import test_tabs { BrowserTab, css, open_tab, wait }
import ./helpers { by_color, click_at, drag, has_mark, marks, oak_on, open_chalking, open_with }
import ./helpers { saved_oak, trunk, work_leftward }

with test_tabs

test "chalk is off for a newcomer, and is then remembered" {
  tab = open_with(oak_on(0, []))
  for is_on in [false, true, false] {
    expect tab.is_checked("Chalk first") == is_on
    tab.click("Chalk first")
    tab.reload()
  }
}

test "the keys and a finger chalk, the mirror copies them, and rubbing out is mirrored too" {
  set_time_limit(120s)
  tab = open_chalking(oak_on(0, []))
  for key in ["m", "4", "left", "left", "enter", "2"] { tab.press_in(trunk, key) }

  tab.finger_down(trunk, 60, 190)
  tab.finger_up()
  expect marks(tab) == [0, 2, 0, 2] and has_mark(tab, "gold", 660, 190)
  expect has_mark(tab, "brown", 345, 476) and has_mark(tab, "brown", 375, 476)
  tab.press("6")
  click_at(tab, 660, 190)
  tab.reload()
  expect marks(tab) == [0, 0, 0, 2] and saved_oak(tab).holes.is_empty()
}

test "a marked tile is drilled at the chosen width, and takes no acorn before that" {
  set_time_limit(120s)
  tab = open_chalking(oak_on(0, []))
  click_at(tab, 90, 190)
  tab.click("Wide, for gold")
  click_at(tab, 60, 190)
  tab.click("Chalk first")
  tab.click("Narrow, for russet")
  click_at(tab, 60, 190)
  wait(2s)
  expect by_color(tab, ".holes .hole") == [0, 0, 1, 0] and marks(tab) == [1, 0, 0, 0]
  tab.click("Press in acorns")
  click_at(tab, 90, 190)
  expect tab.has_text(css(".advice"), "no hole there yet") and saved_oak(tab).acorns.is_empty()
}

test "a drag that began in chalk doesn't drill when the chalk is turned off" {
  set_time_limit(120s)
  tab = open_chalking(oak_on(0, []))
  tab.point_at(trunk, 60, 190)
  tab.pointer_down()
  if each(true, false) { tab.press("c") } else { tab.store(:local, "chalk", "false") }
  tab.point_at(trunk, 180, 190)
  expect not tab.is_checked("Chalk first")
  expect marks(tab) == [1, 0, 0, 0] and saved_oak(tab).holes.is_empty()
}

test "two tabs draw one sketch" {
  first = open_chalking(oak_on(0, []))
  second = open_tab("/")
  work_leftward(first, 3)
  second.click("Wide, for gold")
  work_leftward(second, 1)
  for tab in [first, second] { expect marks(tab) == [2, 1, 0, 0] }
}
