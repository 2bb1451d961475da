import json
import random
import test_tabs { BrowserTab, becomes_true, css, wait }
import ./helpers {
  by_color, click_at, date, has_acorn, marks, oak_on, open_with, saved_oak, sketched,
}
import ./stage { Point }
import ./starters

with test_tabs

const wheel = "Go to a date"

const star = Point(89.9, -21.7)

type Means = mouse | finger | keys

// A newcomer's owl, paused on 15 October.
fn open_owl() -> BrowserTab {
  tab = open_with(starters.first_oak())
  tab.click("Pause")
  tab
}

// The middle of the tile that stands for this date.
fn place_of(date: Str) -> Point {
  first = List.filled_by(73, tile => tile * 5).first_where(day => date_of(day) == date)
  dial.point_at(F64(first else panic("no tile stands for that date")) + 2.5, 75)
}

fn point_at(tab: BrowserTab, at: Point) { tab.point_at(wheel, at.x, at.y) }

fn click(tab: BrowserTab, at: Point) {
  point_at(tab, at)
  tab.pointer_down()
  tab.pointer_up()
}

fn tab_to_wheel(tab: BrowserTab) { tab.press_in(css(".transport > button"), "shift+tab") }

fn words(tab: BrowserTab) -> Text { tab.texts(css(".destination")).join("") }

fn spoken(tab: BrowserTab) -> Text? { tab.attribute(wheel, "aria-valuetext") }

// Clicks without moving the mouse, and expects the date that the words gave, or else no change.
fn expect_click_as_named(tab: BrowserTab) {
  wait(1s)
  named = words(tab).cut_text("Go to ").1.map(it => it.replace("year", "Year")) else date(tab)
  tab.pointer_down()
  tab.pointer_up()
  expect date(tab) == named
}

// Going to a date

test "pointing at a tile names its date, and a click on it or the star takes the owl there" {
  set_time_limit(120s)
  tab = open_owl()
  point_at(tab, place_of("31 October"))
  expect words(tab) == "Go to 31 October, year 1" and date(tab) == "15 October, Year 1"
  expect tab.attribute(css(".lit"), "transform") == "rotate(61.6)"
  click(tab, place_of("31 October"))
  expect date(tab) == "31 October, Year 1" and by_color(tab, ".set .acorn") == [81, 71, 40, 1]
  click(tab, star)
  expect date(tab) == "15 November, Year 1" and tab.count(css(".set .acorn")) == 291
  expect tab.has_text(css(".news"), "has come right")
}

test "a month's letter counts for the tile beside it" {
  tab = open_with(oak_on(0, []))
  tab.click(css(".dial text", text: "D"))
  expect date(tab) == "15 December, Year 1"
}

test "a date that has passed is next year's, and today's only pauses" {
  (today, tile, verb, found) = each(
    (44, "1 October", "Go to", "1 October, Year 2"),
    (45, "11 October", "Go to", "11 October, Year 2"),
    (44, "11 October", "Pause here:", "15 October, Year 1"),
    (40, "11 October", "Pause here:", "11 October, Year 1"),
    (364, "1 September", "Go to", "1 September, Year 2"),
  )

  tab = open_with(oak_on(today, [:green]))
  point_at(tab, place_of(tile))
  expect words(tab) == "{verb} {found.replace("Year", "year")}"
  click(tab, place_of(tile))
  expect date(tab) == found and tab.is_visible("Play")
}

test "a playing owl pauses at the date, and a reload finds the same oak" {
  set_time_limit(120s)
  tab = open_owl()
  tab.click("Play")
  click(tab, place_of("30 November"))
  expect tab.count(css(".set .acorn")) == 225 and tab.count(css(".fallen .acorn")) == 66
  wait(1m)
  expect date(tab) == "30 November, Year 1" and tab.is_visible("Play")
  click(tab, place_of("25 March"))
  expect tab.count(css(".set .acorn")) == 0 and tab.is_visible("4 fallen acorns have sprouted.")
  found = saved_oak(tab)
  tab.reload()
  expect date(tab) == "25 March, Year 1" and saved_oak(tab) == found
  expect tab.count(css(".sapling")) == 4 and tab.count(css(".fallen .acorn")) == 287
}

test "an acorn that was pressed by hand moves and drops on the way, and the bird adds none" {
  set_time_limit(120s)
  tab = open_with(oak_on(0, []))
  tab.click("The bird presses too")
  for (tool, x) in [("1", 60.0), ("2", 90.0), ("5", 60.0)] {
    tab.press(tool)
    click_at(tab, x, 190)
  }

  click(tab, place_of("21 September"))
  expect has_acorn(tab, ".set .gold", 90, 190) and tab.count(css(".set .acorn")) == 1
  click(tab, place_of("11 October"))
  expect tab.count(css(".set .acorn")) == 0 and tab.count(css(".fallen .acorn")) == 1
}

test "going to a date ends the preview, and keeps the chalk and its Undo" {
  set_time_limit(120s)
  tab = open_owl()
  tab.click("Chalk first")
  for x in [60.0, 90.0] { click_at(tab, x, 190) }

  tab.click("See it ripe")
  click(tab, star)
  expect not tab.is_checked("See it ripe") and tab.count(css(".preview .acorn")) == 0
  expect tab.count(css(".set .acorn")) == 291 and marks(tab) == [2, 0, 0, 0]
  tab.click("Undo")
  expect marks(tab) == [1, 0, 0, 0] and date(tab) == "15 November, Year 1"
}

test "going to a date in the middle of a move leaves the bird nothing to act out" {
  tab = open_with(oak_on(19, [:green, :green, :gold, :brown, :brown]))
  busy = css(".airborne .acorn, .rattling")
  expect becomes_true(3s, () => tab.count(busy) > 0)
  click(tab, star)
  always(() => tab.count(busy) == 0 and tab.count(css(".set .acorn")) == 5, () => wait(3s))
}

test "the oak at a chosen date is the very one that playing on gives, even in the next year" {
  set_time_limit(180s)
  tree = sketched(oak_on(30, [:green, :green, :gold, :russet, :brown, :brown]), [40, 41])
  (player, chooser) = (open_with(tree, browser: "player"), open_with(tree))
  for tab in [player, chooser] { tab.click("Pause") }

  if each(false, true) {
    for tab in [player, chooser] { tab.click("The bird presses too") }
  }

  player.click("8×")
  for (tiles, goal) in [
    (6, "31 October, Year 1"),
    (6, "30 November, Year 1"),
    (23, "25 March, Year 1"),
    (43, "26 October, Year 2"),
  ] {
    player.click("Play")
    expect becomes_true(2m, () => date(player) == goal)
    player.click("Pause")
    tab_to_wheel(chooser)
    for _ in 0..tiles { chooser.press("right") }

    chooser.press("enter")
    expect chooser.stored(:local, "oak") == player.stored(:local, "oak")
  }
}

test "a tab that has missed another's days doesn't go a year past the date that it names" {
  (presses, other_day) = each((0, 52), (2, 52), (0, 10))
  tab = open_with(oak_on(44, [:green]))
  tab_to_wheel(tab)
  for _ in 0..presses { tab.press("right") }

  other = oak_on(other_day, [:green])
  tab.store(:local, "oak", json.encode(other), is_heard: false)
  tab.press("enter")
  expect saved_oak(tab) == other and tab.is_visible("Play")
  expect date(tab) == "{date_of(other_day)}, Year 1"
}

// Today's own tile

test "today's own tile only pauses and ends the preview, on each of its days and by any means" {
  set_time_limit(180s)
  (first, means) = (each(0, 75, 360), each(Means.all))
  tab = open_with(oak_on(0, []))
  at = dial.point_at(F64(first) + 2.5, 75)
  for today in reverse first..first + 5 {
    tree = sketched(oak_on(today, [:green, :gold]), [40])
    tab.store(:local, "oak", json.encode(tree))
    for key in ["p", "v"] { tab.press_in("Help", key) }

    expect tab.is_visible("Pause") and tab.is_checked("See it ripe")
    match means {
      :mouse => point_at(tab, at)
      :finger => tab.finger_down(wheel, at.x, at.y)
      :keys => tab_to_wheel(tab)
    }

    named = words(tab)
    match means {
      :mouse => click(tab, at)
      :finger => tab.finger_up()
      :keys => tab.press("enter")
    }

    wait(1s)
    expect saved_oak(tab) == tree and tab.is_visible("Play") and not tab.is_checked("See it ripe")
    expect named == "Pause here: {date_of(today)}, year 1"
  }
}

test "Enter on today's tile stays at today, and the tile before it is next year's" {
  set_time_limit(120s)
  tab = open_owl()
  tab_to_wheel(tab)
  named = words(tab)
  tab.press("enter")
  expect date(tab) == "15 October, Year 1" and saved_oak(tab) == starters.first_oak()
  expect named == "Pause here: 15 October, year 1" and spoken(tab) == named
  tab.press("left")
  expect words(tab) == "Go to 6 October, year 2"
  tab.press("enter")
  expect date(tab) == "6 October, Year 2"
}

test "on 16 November, the star pauses a playing owl with every hole full" {
  set_time_limit(120s)
  tab = open_owl()
  for button in ["Skip to the ripe days", "Play"] { tab.click(button) }

  expect becomes_true(5s, () => date(tab) == "16 November, Year 1")
  click(tab, star)
  expect date(tab) == "16 November, Year 1" and tab.is_visible("Play")
  expect tab.count(css(".set .acorn")) == 291
}

test "if today's tile becomes yesterday's during a press, the wheel still only pauses" {
  tab = open_with(oak_on(44, [:green]))
  point_at(tab, place_of("11 October"))
  expect words(tab) == "Pause here: 15 October, year 1"
  tab.pointer_down()
  expect becomes_true(2s, () => date(tab) == "16 October, Year 1")
  tab.pointer_up()
  expect date(tab) == "16 October, Year 1" and tab.is_visible("Play")
}

// Lighting a tile, by the pointer and by the keys

test "the light goes out in the middle and off the wheel, and has changed nothing" {
  tab = open_with(oak_on(44, [:green, :gold]))
  tab.click("Pause")
  (before, box) = (saved_oak(tab), tab.bounding_box(wheel))
  for target in [wheel, css(".date"), css(".news")] {
    point_at(tab, place_of("26 September"))
    expect tab.count(css(".lit")) == 1 and tab.bounding_box(wheel) == box
    if target == wheel { point_at(tab, Point(0, 50)) } else { tab.hover(target) }
    expect tab.count(css(".lit")) == 0 and words(tab) == "Pick a date on the wheel."
  }

  expect saved_oak(tab) == before
}

test "the calendar goes on under the pointer, and the words keep up with it" {
  tab = open_with(oak_on(44, [:green]))
  point_at(tab, place_of("21 October"))
  expect becomes_true(10s, () => date(tab) == "21 October, Year 1")
  expect words(tab) == "Pause here: 21 October, year 1"
  expect becomes_true(10s, () => date(tab) == "25 October, Year 1")
  expect words(tab) == "Pause here: 25 October, year 1"
  expect becomes_true(10s, () => date(tab) == "26 October, Year 1")
  expect words(tab) == "Go to 21 October, year 2"
}

test "Tab lights today's tile, the arrows light the next, and Enter goes there" {
  set_time_limit(120s)
  tab = open_owl()
  tab.press_in("See it ripe", "tab")
  expect tab.is_focused(wheel) and tab.attribute(css(".lit"), "transform") == "rotate(41.9)"
  expect words(tab) == "Pause here: 15 October, year 1" and spoken(tab) == words(tab)
  for key in ["right", "right", "right", "left"] { tab.press(key) }

  expect words(tab) == "Go to 21 October, year 1" and spoken(tab) == "21 October, year 1"
  expect date(tab) == "15 October, Year 1" and saved_oak(tab) == starters.first_oak()
  tab.press("enter")
  expect date(tab) == "21 October, Year 1" and by_color(tab, ".set .acorn") == [78, 60, 27, 0]
  tab.press("tab")
  expect tab.is_focused("Play") and tab.count(css(".lit")) == 0
}

test "the arrows go all the way round in both directions, and change nothing" {
  set_time_limit(120s)
  tab = open_with(oak_on(100, [:green]))
  tab.click("Pause")
  before = saved_oak(tab)
  tab_to_wheel(tab)
  (key, days) = each(("right", 5), ("left", 360))
  for presses in 1..=73 {
    tab.press(key)
    day = (100 + presses * days) % 365
    named = "{date_of(day)}, year {if day >= 100 { 1 } else { 2 }}"
    expect spoken(tab) == if day == 100 { "Pause here: {named}" } else { named }
  }

  expect saved_oak(tab) == before
}

test "the pointer or the keys light one tile, whichever was used last" {
  tab = open_with(oak_on(0, []))
  point_at(tab, star)
  tab_to_wheel(tab)
  expect words(tab) == "Pause here: 1 September, year 1"
  point_at(tab, place_of("25 March"))
  expect words(tab) == "Go to 25 March, year 1" and tab.count(css(".lit")) == 1
  tab.press("right")
  tab.hover(css(".news"))
  expect words(tab) == "Go to 30 March, year 1"
  point_at(tab, star)
  tab.press("enter")
  expect date(tab) == "15 November, Year 1"
}

test "a click in the middle lights no tile for Enter to choose" {
  tab = open_with(oak_on(44, []))
  click(tab, Point(0, 50))
  tab.press("enter")
  expect tab.count(css(".lit")) == 0 and date(tab) == "15 October, Year 1"
}

test "after a click on the wheel, the keys go on from that date, and don't drill" {
  tab = open_with(oak_on(0, []))
  tab.press_in(helpers.trunk, "left")
  click(tab, star)
  tab.hover(css(".news"))
  expect tab.count(css(".lit")) == 0
  for key in ["right", "enter"] { tab.press(key) }

  expect date(tab) == "20 November, Year 1" and saved_oak(tab).holes.is_empty()
  for key in ["tab", "shift+tab"] { tab.press(key) }

  expect words(tab) == "Pause here: 20 November, year 1"
}

// Presses that choose nothing

test "the middle does nothing, and on a phone a swipe only scrolls where a tap chooses" {
  set_time_limit(120s)
  tab = open_owl()
  tab.click(css(".date"))
  for at in [Point(0, 50), Point(-90, 90)] { click(tab, at) }

  tab.resize(390, 500)
  at = place_of("25 March")
  tab.finger_down(wheel, at.x, at.y)
  top = tab.bounding_box(wheel).y
  tab.finger_move(wheel, at.x, at.y - 140.0)
  tab.finger_up()
  wait(1s)
  expect date(tab) == "15 October, Year 1" and tab.bounding_box(wheel).y < top
  expect tab.count(css(".lit")) == 0
  tab.finger_down(wheel, at.x, at.y)
  tab.finger_up()
  expect date(tab) == "25 March, Year 1"
}

test "a press that begins or ends off the ring chooses nothing, and nor does a right click" {
  tab = open_with(oak_on(0, []))
  for (from, to) in [(Point(0, 50), star), (star, Point(0, 50)), (star, Point(130, 0))] {
    point_at(tab, from)
    tab.pointer_down()
    point_at(tab, to)
    tab.pointer_up()
  }

  point_at(tab, star)
  tab.right_click(wheel)
  expect date(tab) == "1 September, Year 1"
}

test "the second half of a double click that closed a dialog chooses nothing" {
  tab = open_with(oak_on(0, []))
  tab.click("Help")
  tab.click("Back to the oak")
  click(tab, star)
  expect date(tab) == "1 September, Year 1"
  wait(1s)
  click(tab, star)
  expect date(tab) == "15 November, Year 1"
}

test "the second half of a double click chooses nothing, even if it lands on another tile" {
  tab = open_with(oak_on(0, []))

  // In one column, the wheel moves up as the preview's forecast goes.
  tab.resize(390, 1600)
  tab.click("See it ripe")
  point_at(tab, place_of("21 October"))
  tab.double_click(wheel)
  expect date(tab) == "21 October, Year 1"
  tab.pointer_down()
  tab.pointer_up()
  expect date(tab) != "21 October, Year 1"
}

// A page that moves under the mouse

test "once the page has scrolled under the mouse, a click goes to the date that's named" {
  set_time_limit(120s)
  tab = open_owl()
  tab.resize(900, 800)
  point_at(tab, place_of("31 October"))
  tab.scroll_by(wheel, 0, -40)
  expect_click_as_named(tab)
}

test "once the preview's end has shifted the wheel, a click goes to the date that's named" {
  set_time_limit(120s)
  tab = open_owl()
  tab.resize(900, 800)
  tab.click("See it ripe")
  click(tab, place_of("21 October"))
  expect date(tab) == "21 October, Year 1"
  expect_click_as_named(tab)
}

test "whatever happens between pointing and clicking, the wheel goes just where it says" {
  set_time_limit(180s)
  tab = open_with(oak_on(0, []))
  var rng = random.new(each(1, 2))
  for round in 0..12 {
    if tab.is_checked("See it ripe") { tab.press("v") }
    tab.resize(900, 800)
    tab.focus(wheel)
    point_at(tab, dial.point_at(F64(rng.below(365)) + 0.5, 82))
    match round % 4 {
      0 => tab.scroll_by(wheel, 0, F64(rng.between(-40, -10)))
      1 => tab.resize(900 + rng.between(-60, 60), 800)
      2 => tab.press("v")
      else => for _ in 0..=rng.below(3) { tab.press("right") }
    }

    expect_click_as_named(tab)
  }
}

test "a wheel that moves under a resting mouse doesn't take the light from the keys" {
  tab = open_with(oak_on(0, []))
  tab.resize(900, 800)
  tab.focus(wheel)
  point_at(tab, star)
  tab.press("right")
  tab.scroll_by(wheel, 0, -20)
  wait(1s)
  expect words(tab) == "Go to 20 November, year 1"
}
