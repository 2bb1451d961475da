import test_tabs { BrowserTab, css, wait }
import ./helpers { oak_on, open_chalking, open_with, trunk, work_leftward }
import ./starters

with test_tabs

fn forecast_in(tab: BrowserTab) -> List<Text> { tab.texts(css(".forecast :is(li, .extra)")) }

test "the forecast follows each stroke, and names the holes that are lacking" {
  tab = open_chalking(oak_on(0, []))
  expect forecast_in(tab) == ["0 moves", "0 drops", "0 dry"]
  for key in ["1", "3", "2", "4"] {
    tab.press(key)
    work_leftward(tab, 1)
  }

  expect forecast_in(tab) == ["6 moves", "0 drops", "0 dry"]
  for key in ["6", "enter", "right", "enter"] { tab.press_in(trunk, key) }

  expect forecast_in(tab) == ["0 moves", "1 drop", "1 dry", "Try 1 more gold hole."]
}

test "the forecast counts holes and marks together" {
  holes = each(0, 25)
  var tree = oak_on(50, List.filled(holes, Width.green))
  for (end, width) in [(120, Width.brown), (100, Width.russet), (40, Width.green)] {
    tree.redraw(tree.marks_with(List.filled_by(end, cell => cell), width), "id")
  }

  expect forecast_in(open_chalking(tree))
    == ["20 moves", "80 drops", "80 dry", "Try 20 more green holes and 60 more gold."]
}

test "the owl's forecast shows with either switch, whatever the date and whoever presses" {
  set_time_limit(120s)
  tab = open_with(starters.first_oak())
  expect forecast_in(tab).is_empty()
  for control in ["See it ripe", "The bird presses too", "Chalk first", "Skip to the ripe days"] {
    tab.click(control)
    expect forecast_in(tab) == ["343 moves", "0 drops", "0 dry"]
  }
}

test "three widths can be lacking, or none" {
  expect advice_on(Tally { green: 3, gold: 1, russet: 2, brown: 0 })
    == "Try 3 more green holes, 1 more gold and 2 more russet."
  expect advice_on(Tally { green: 0, gold: 0, russet: 0, brown: 0 }) is none
}

test "the forecast catches up as a drag ends, however it ends" {
  set_time_limit(120s)
  tab = open_chalking(oak_on(0, []))
  tab.press("2")
  tab.finger_down(trunk, 60, 190)
  tab.finger_move(trunk, 120, 190)
  wait(300ms)
  expect tab.is_visible("3 chalk marks") and forecast_in(tab) == ["0 moves", "0 drops", "0 dry"]
  if each(false, true) { tab.cancel_touch() } else { tab.finger_up() }
  expect forecast_in(tab) == ["0 moves", "0 drops", "3 dry", "Try 3 more green holes."]
}
