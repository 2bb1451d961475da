// Fingers on the trunk. Scrolling and pinching never change a hole, a mark or an acorn.
import test_tabs { BrowserTab, css, wait }
import ./helpers {
  Work, contents, has_hole, holes_made, oak_on, open_ready_for, open_with, saved_oak, trunk,
}

with test_tabs

// What a finger may do between landing and lifting.
type Course = tap | hold | stroke | hold_then_stroke

fn touch(tab: BrowserTab, course: Course, y: F64) {
  tab.finger_down(trunk, 120, y)
  if course is :hold | :hold_then_stroke { wait(1s) }
  if course is :stroke | :hold_then_stroke { tab.finger_move(trunk, 180, y) }
  tab.finger_up()
}

// Each number puts that finger down on a new cell, or lifts it. Any that are left then lift too.
// Returns how many were alone on the trunk all the while.
fn land_and_lift(tab: BrowserTab, fingers: [Int], edit cell: Int) -> Int {
  var down = List<Int>(), is_alone = false, taps = 0
  for finger in fingers {
    if down.has(finger) {
      tab.finger_up(finger: finger)
      down.retain(other => other != finger)
      if is_alone { taps += 1 }
    } else {
      cell += 1
      tab.finger_down(trunk, stage.center_of(cell).x, stage.center_of(cell).y, finger: finger)
      is_alone = down.is_empty()
      down.push(finger)
    }
  }

  for finger in down { tab.finger_up(finger: finger) }

  if is_alone { taps + down.size } else { taps }
}

// Places for the other finger: the trunk, the sky, a panel and a disabled button.
const elsewhere: List<(F64, F64)> = [(325.0, 437.0), (3.0, 40.0), (150.0, 660.0), (40.0, 1025.0)]

// With all of those in sight, the test needn't scroll to reach one.
fn open_tall(work: Work) -> BrowserTab {
  tab = open_ready_for(work)
  tab.resize(390, 1100)
  wait(1s)
  tab
}

// Taps

test "a tap drills, but a pinch or an interrupted touch doesn't" {
  tab = open_with(oak_on(100, []))
  tab.finger_down(trunk, 120, 190)
  tab.finger_down(trunk, 240, 190, finger: 2)
  tab.finger_up()
  tab.finger_up(finger: 2)
  tab.finger_down(trunk, 300, 190)
  tab.cancel_touch()
  tab.finger_down(trunk, 360, 190)
  tab.finger_up()
  wait(2s)
  expect tab.count(css(".holes .hole")) == 1 and has_hole(tab, "green", 360, 190)
}

test "a touch with three fingers doesn't drill" {
  tab = open_with(oak_on(100, []))
  for finger in 1..=3 {
    tab.finger_down(trunk, F64(finger) * 120.0, 190, finger: finger)
  }

  for finger in 1..=3 { tab.finger_up(finger: finger) }

  expect holes_made(tab) == 0
}

test "however fingers come and go, only one that was alone on the trunk drills" {
  set_time_limit(180s)
  tab = open_with(oak_on(100, []))
  var cell = 0, taps = 0
  for choice in 0..27 {
    taps += land_and_lift(tab, [1, choice / 9 + 1, choice / 3 % 3 + 1, choice % 3 + 1], edit cell)
    expect holes_made(tab) == taps
  }
}

test "a finger that lifts behind a dialog doesn't block the next tap" {
  tab = open_with(oak_on(100, []))
  tab.finger_down(trunk, 120, 100)
  tab.press_in("Help", "enter")
  tab.finger_up()
  tab.click("Back to the oak")
  wait(1s)
  tab.finger_down(trunk, 120, 190)
  tab.finger_up()
  expect holes_made(tab) == 1
}

// Strokes and scrolls

test "on a phone, a swipe up scrolls without drilling, and a swipe sideways draws" {
  tab = open_with(oak_on(100, []))
  tab.resize(390, 800)
  for (x, y) in [(360.0, 300.0), (450.0, 502.0)] {
    tab.finger_down(trunk, 360, 502)
    tab.finger_move(trunk, x, y)
    tab.finger_up()
    wait(1s)
  }

  wait(3s)
  expect tab.count(css(".holes .hole")) == 4 and has_hole(tab, "green", 450, 502)
}

test "a swipe that wavers sideways before it scrolls uses no tool" {
  set_time_limit(120s)
  tab = open_ready_for(:drilling)
  top = tab.bounding_box(trunk).y
  tab.finger_down(trunk, 300, 606)
  tab.finger_move(trunk, 315, 606)
  wait(1s)
  tab.finger_move(trunk, 315, 300)
  tab.finger_up()
  expect tab.bounding_box(trunk).y < top and contents(tab) == 0
}

test "a finger that has set off sideways may turn downward, and its marks are one step for Undo" {
  set_time_limit(120s)
  tab = open_ready_for(:chalking)
  box = tab.bounding_box(trunk)
  tab.finger_down(trunk, 60, 190)
  tab.finger_move(trunk, 180, 190)
  tab.finger_move(trunk, 210, 242)
  tab.finger_up()
  expect tab.bounding_box(trunk) == box and tab.count(css(".aim")) == 0
  expect saved_oak(tab).sketch.marks.keys() == [0, 1, 2, 3, 4, 21 + 4, 41 + 5]
  tab.click("Undo")
  expect contents(tab) == 0
}

test "a touch that lands on a moving page uses no tool however it goes on, but does at rest" {
  set_time_limit(180s)
  tab = open_ready_for(each(Work.all))
  for row, course in Course.all {
    (before, count, y) = (saved_oak(tab), contents(tab), 398.0 + F64(row) * 52.0)
    tab.scroll_by(trunk, 0, if row % 2 == 0 { 60.0 } else { -60.0 })
    wait(100ms)
    touch(tab, course, y)
    wait(1s)
    expect saved_oak(tab) == before
    touch(tab, course, y)
    expect (contents(tab) - count).abs() == if course is :tap | :hold { 1 } else { 3 }
  }
}

// Strokes and pinches

test "a pinch uses no tool, wherever its fingers land and whatever the first has just done" {
  set_time_limit(180s)
  tab = open_tall(each(Work.all))
  (before, count) = (saved_oak(tab), contents(tab))
  for (x, y) in elsewhere {
    // The finger on the trunk lands second, or else it rests and slides until the other comes.
    for lead in [none, some((0s, 0.0)), some((0s, 90.0)), some((1s, 15.0))] {
      if lead is none { tab.finger_down(css(".page"), x, y, finger: 2) }
      tab.finger_down(trunk, 300, 398)
      if lead is some((rest, slide)) {
        wait(rest)
        if slide > 0.0 { tab.finger_move(trunk, 300.0 - slide, 398) }
        wait(200ms)
        tab.finger_down(css(".page"), x, y, finger: 2)
      }

      // Even once it's alone again, that finger is part of a pinch.
      tab.finger_up(finger: 2)
      wait(300ms)
      tab.finger_up()
      wait(300ms)
      expect saved_oak(tab) == before
    }
  }

  touch(tab, :stroke, 398)
  expect (contents(tab) - count).abs() == 3
}

test "a finger's stroke shows a quarter of a second after it has slid, though it slides on" {
  set_time_limit(120s)
  tab = open_ready_for(:drilling)
  tab.finger_down(trunk, 120, 398)
  for (x, holes) in [(180.0, 0), (240.0, 5)] {
    tab.finger_move(trunk, x, 398)
    wait(150ms)
    expect contents(tab) == holes
  }
}

test "a second finger that comes late stops a stroke, which keeps what it has made" {
  set_time_limit(120s)
  (x, y) = each(elsewhere)
  tab = open_tall(:drilling)
  tab.finger_down(trunk, 120, 398)
  tab.finger_move(trunk, 180, 398)
  wait(300ms)
  expect contents(tab) == 3
  tab.finger_down(css(".page"), x, y, finger: 2)
  tab.finger_up(finger: 2)
  tab.finger_move(trunk, 300, 398)
  tab.finger_up()
  expect contents(tab) == 3
}
