import test_tabs { becomes_true, css, wait }
import ./helpers { by_color, click_at, drag, has_acorn, has_hole, oak_on, open_with, saved_oak }

with test_tabs

test "a click leaves a white cross, where the bird then drills a hole of the chosen width" {
  tab = open_with(oak_on(100, []))
  tab.click("Narrow, for russet")
  click_at(tab, 124, 246)
  expect tab.count(css(".cross")) == 1 and tab.count(css(".holes .hole")) == 0
  wait(2s)
  expect tab.count(css(".cross")) == 0 and has_hole(tab, "russet", 120, 242)
  expect tab.texts(css(".tally")) == ["0 of 0 full", "0 of 0 full", "0 of 1 full", "0 of 0 full"]
}

test "the white cross is no chalk mark, and can't be rubbed out" {
  tab = open_with(oak_on(0, []))
  click_at(tab, 660, 762)
  expect tab.count(css(".cross")) == 1 and tab.is_visible("0 chalk marks")
  tab.click("Rub out")
  click_at(tab, 660, 762)
  wait(3s)
  expect tab.count(css(".holes .hole")) == 1 and has_hole(tab, "green", 660, 762)
}

test "a hole outlasts a second drilling, and a reload before the bird gets there" {
  tab = open_with(oak_on(100, [:brown]))
  click_at(tab, 60, 190)
  click_at(tab, 90, 190)
  click_at(tab, 360, 100)
  tab.reload()
  expect by_color(tab, ".holes .hole") == [1, 0, 0, 1] and has_hole(tab, "brown", 60, 190)
}

test "a fresh acorn goes into a wide hole, and the page says why another won't" {
  tab = open_with(oak_on(0, [:green, :gold]))
  tab.click("Press in acorns")
  click_at(tab, 60, 190)
  wait(1s)
  expect has_acorn(tab, ".set .green", 60, 190)
  expect tab.texts(css(".tally"))[..2] == ["1 of 1 full", "0 of 1 full"]
  for (x, reason) in [(60.0, "spoken for"), (90.0, "too fat"), (120.0, "no hole")] {
    click_at(tab, x, 190)
    expect tab.has_text(css(".advice"), reason)
  }

  wait(5s)
  expect tab.has_text(css(".advice"), "Click or sweep") and tab.count(css(".set .acorn")) == 1
}

test "a sweep presses an acorn wherever one fits, and only explains its first tile" {
  set_time_limit(120s)
  tab = open_with(oak_on(0, []))
  for i, key in ["2", "1", "1", "2", "1"] {
    tab.press(key)
    click_at(tab, 60.0 + F64(i) * 30.0, 190)
  }

  tab.click("Press in acorns")
  drag(tab, 120, 180)
  expect saved_oak(tab).acorns.keys() == [2, 4] and tab.has_text(css(".advice"), "Click or sweep")
  drag(tab, 60, 90)
  expect saved_oak(tab).acorns.keys() == [2, 4, 1] and tab.has_text(css(".advice"), "too fat")
}

test "nothing can be pressed in after the harvest" {
  tab = open_with(oak_on(100, [:green]))
  tab.click("Press in acorns")
  click_at(tab, 60, 190)
  wait(1s)
  expect tab.has_text(css(".advice"), "harvest is over") and tab.count(css(".set .acorn")) == 0
}

test "the bird can be told to leave the pressing to you" {
  tab = open_with(oak_on(72, [:green]))
  tab.click("The bird presses too")
  wait(6s)
  expect tab.count(css(".set .acorn")) == 0
  tab.click("The bird presses too")
  wait(6s)
  expect tab.count(css(".set .acorn")) == 1
}

test "an acorn that's pressed into a rattling hole waits until the bird has emptied it" {
  tab = open_with(oak_on(34, [:green, :gold, :brown]))
  tab.click("Press in acorns")
  expect becomes_true(1s, () => has_acorn(tab, ".rattling .gold", 60, 190))
  click_at(tab, 60, 190)
  expect tab.count(css(".rattling")) == 1 and tab.count(css(".airborne .acorn, .set .acorn")) == 0
  wait(4s)
  expect has_acorn(tab, ".set .green", 60, 190) and has_acorn(tab, ".set .gold", 90, 190)
}
