// Scrolling, zooming and moving the view never change a hole, a mark or an acorn.
import test_tabs { BrowserTab, css, wait }
import ./helpers { Work, contents, open_ready_for, saved_oak, trunk }

with test_tabs

// What a finger may do between landing and lifting.
type Course = tap | hold | stroke | hold_then_stroke

fn touch(tab: BrowserTab, course: Course, y: F64) {
  tab.finger_down(trunk, 120, y)
  if course is :hold | :hold_then_stroke { wait(1s) }
  if course is :stroke | :hold_then_stroke { tab.finger_move(trunk, 180, y) }
  tab.finger_up()
}

test "a touch that lands on a moving page uses no tool however it goes on, but does at rest" {
  set_time_limit(180s)
  tab = open_ready_for(each(Work.all))
  for row, course in Course.all {
    (before, count, y) = (saved_oak(tab), contents(tab), 398.0 + F64(row) * 52.0)
    tab.scroll_by(trunk, 0, if row % 2 == 0 { 60.0 } else { -60.0 })
    wait(100ms)
    touch(tab, course, y)
    wait(1s)
    expect saved_oak(tab) == before
    touch(tab, course, y)
    expect (contents(tab) - count).abs() == if course is :tap | :hold { 1 } else { 3 }
  }
}

// Places for the other finger: the trunk, the sky, a panel and a disabled button.
const elsewhere: List<(F64, F64)> = [(325.0, 437.0), (3.0, 40.0), (150.0, 660.0), (40.0, 1025.0)]

// With all of those in sight, the test needn't scroll to reach one.
fn open_tall(work: Work) -> BrowserTab {
  tab = open_ready_for(work)
  tab.resize(390, 1100)
  wait(1s)
  tab
}

test "a pinch uses no tool, wherever its fingers land and whatever the first has just done" {
  set_time_limit(180s)
  tab = open_tall(each(Work.all))
  (before, count) = (saved_oak(tab), contents(tab))
  for (x, y) in elsewhere {
    // The finger on the trunk lands second, or else it rests and slides until the other comes.
    for lead in [none, some((0s, 0.0)), some((0s, 90.0)), some((1s, 15.0))] {
      if lead is none { tab.finger_down(css(".page"), x, y, finger: 2) }
      tab.finger_down(trunk, 300, 398)
      if lead is some((rest, slide)) {
        wait(rest)
        if slide > 0.0 { tab.finger_move(trunk, 300.0 - slide, 398) }
        wait(200ms)
        tab.finger_down(css(".page"), x, y, finger: 2)
      }

      // Even once it's alone again, that finger is part of a pinch.
      tab.finger_up(finger: 2)
      wait(300ms)
      tab.finger_up()
      wait(300ms)
      expect saved_oak(tab) == before
    }
  }

  touch(tab, :stroke, 398)
  expect (contents(tab) - count).abs() == 3
}

test "a finger's stroke shows a quarter of a second after it has slid, though it slides on" {
  set_time_limit(120s)
  tab = open_ready_for(:drilling)
  tab.finger_down(trunk, 120, 398)
  for (x, holes) in [(180.0, 0), (240.0, 5)] {
    tab.finger_move(trunk, x, 398)
    wait(150ms)
    expect contents(tab) == holes
  }
}

test "a second finger that comes late stops a stroke, which keeps what it has made" {
  set_time_limit(120s)
  (x, y) = each(elsewhere)
  tab = open_tall(:drilling)
  tab.finger_down(trunk, 120, 398)
  tab.finger_move(trunk, 180, 398)
  wait(300ms)
  expect contents(tab) == 3
  tab.finger_down(css(".page"), x, y, finger: 2)
  tab.finger_up(finger: 2)
  tab.finger_move(trunk, 300, 398)
  tab.finger_up()
  expect contents(tab) == 3
}

test "a finger that has set off sideways may turn downward, and its marks are one step for Undo" {
  set_time_limit(120s)
  tab = open_ready_for(:chalking)
  box = tab.bounding_box(trunk)
  tab.finger_down(trunk, 60, 190)
  tab.finger_move(trunk, 180, 190)
  tab.finger_move(trunk, 210, 242)
  tab.finger_up()
  expect tab.bounding_box(trunk) == box and tab.count(css(".aim")) == 0
  expect saved_oak(tab).sketch.marks.keys() == [0, 1, 2, 3, 4, 21 + 4, 41 + 5]
  tab.click("Undo")
  expect contents(tab) == 0
}

test "a swipe that wavers sideways before it scrolls uses no tool" {
  set_time_limit(120s)
  tab = open_ready_for(:drilling)
  top = tab.bounding_box(trunk).y
  tab.finger_down(trunk, 300, 606)
  tab.finger_move(trunk, 315, 606)
  wait(1s)
  tab.finger_move(trunk, 315, 300)
  tab.finger_up()
  expect tab.bounding_box(trunk).y < top and contents(tab) == 0
}

test "scrolling with the mouse's button held drills nothing more" {
  tab = open_ready_for(:drilling)
  tab.point_at(trunk, 360, 190)
  tab.pointer_down()
  tab.scroll_by(trunk, 0, 100)
  wait(1s)

  // A hand is never quite still.
  tab.point_at(trunk, 361, 375)
  tab.pointer_up()
  expect contents(tab) == 1
}

test "a stroke goes no further once the page has moved under it, whatever moved it" {
  set_time_limit(180s)
  tab = open_ready_for(each(Work.all))
  for row, (is_finger, is_scroll) in [(false, false), (false, true), (true, false), (true, true)] {
    y = 294.0 + F64(row) * 104.0
    if is_finger {
      tab.finger_down(trunk, 120, y)
    } else {
      tab.point_at(trunk, 120, y)
      tab.pointer_down()
    }

    before = saved_oak(tab)
    if is_scroll { tab.scroll_by(trunk, 0, 30) } else { tab.resize(400 + row * 10, 844) }
    wait(1s)
    if is_finger {
      tab.finger_up()
    } else {
      tab.point_at(trunk, 180, y)
      tab.pointer_up()
    }

    expect saved_oak(tab) == before
    wait(1s)
  }
}
