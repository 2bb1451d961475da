import random
import test_tabs { BrowserTab, css, wait }
import ./helpers { click_at, has_hole, holes_made, oak_on, open_with, saved_oak, trunk }

with test_tabs

fn ringed(tab: BrowserTab) -> Cell? {
  if tab.count(css(".aim")) == 0 { return none }
  x = try tab.attribute(css(".aim"), "cx")?.to_float()
  y = try tab.attribute(css(".aim"), "cy")?.to_float()
  stage.cell_under(Point(x, y))
}

test "the mirror adds a ring and a hole, except in the middle, and the rings leave with the mouse" {
  tab = open_with(oak_on(0, []))
  tab.click("Mirror left and right")
  for (x, rings, holes) in [(360.0, 1, 1), (60.0, 2, 3)] {
    tab.point_at(trunk, x, 190)
    expect tab.count(css(".aim")) == rings
    click_at(tab, x, 190)
    expect holes_made(tab) == holes
  }

  tab.hover(css(".news"))
  expect tab.count(css(".aim")) == 0
}

test "the arrow keys aim, and Enter drills" {
  tab = open_with(oak_on(100, []))
  for key in ["enter", "left", "right", "up", "enter"] { tab.press_in(trunk, key) }

  wait(2s)
  expect tab.count(css(".holes .hole")) == 1 and has_hole(tab, "green", 390, 450)
}

test "the arrows keep the ring until the mouse moves or the trunk loses the focus" {
  tab = open_with(oak_on(0, []))
  tab.point_at(trunk, 120, 190)
  tab.press_in(trunk, "right")
  expect ringed(tab) == 3
  tab.focus("Help")
  expect ringed(tab) == 2
  tab.press_in(trunk, "right")

  // Unlike the wheel's light, the ring doesn't go back to the keys' tile.
  tab.point_at(trunk, 360, 100)
  expect ringed(tab) is none
}

test "once the page has scrolled under the mouse, a click drills the tile that's ringed" {
  tab = open_with(oak_on(0, []))
  tab.resize(900, 800)
  tab.point_at(trunk, 360, 190)
  tab.scroll_by(trunk, 0, 100)
  wait(1s)
  cell = ringed(tab) else panic("no tile is ringed")
  tab.pointer_down()
  tab.pointer_up()
  expect saved_oak(tab).holes.keys() == [cell]
}

test "whatever happens between pointing and clicking, just the ringed tile is drilled" {
  set_time_limit(180s)
  tab = open_with(oak_on(0, []))
  var rng = random.new(each(1, 2)), drilled = Set<Cell>()
  for round in 0..12 {
    tab.resize(900, 800)
    tab.focus(trunk)
    at = Point(F64(rng.between(200, 520)), F64(rng.between(380, 580)))
    tab.point_at(trunk, at.x, at.y)
    before = tab.bounding_box(trunk)
    match round % 4 {
      0 => tab.scroll_by(trunk, 0, F64(rng.between(-60, 60)))
      1 => tab.resize(900 + rng.between(-60, 60), 800 + rng.between(-40, 40))
      2 => tab.press_in("Chalk first", "1")  // The trunk loses the focus.
      else => for _ in 0..=rng.below(3) { tab.press("up") }
    }

    wait(1s)
    cell = ringed(tab) else panic("no tile is ringed")

    // Unless the keys have moved it, the ring stays with the mouse.
    now = tab.bounding_box(trunk)
    spot = at * (before.width / stage.width) + Point(before.x - now.x, before.y - now.y)
    gap = stage.center_of(cell).distance_to(spot * (stage.width / now.width))
    expect round % 4 == 3 or gap < 19.0
    tab.pointer_down()
    tab.pointer_up()
    drilled.add(cell)
    expect Set.of(saved_oak(tab).holes.keys()) == drilled
  }
}
