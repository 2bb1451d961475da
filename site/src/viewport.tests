// Scrolling, zooming and moving the view never change a hole, a mark or an acorn.
import test_tabs { BrowserTab, wait }
import ./helpers { Work, contents, open_ready_for, saved_oak, trunk }

with test_tabs

// What a finger may do between landing and lifting.
type Course = tap | hold | stroke | hold_then_stroke

fn touch(tab: BrowserTab, course: Course, y: F64) {
  tab.finger_down(trunk, 120, y)
  if course is :hold | :hold_then_stroke { wait(1s) }
  if course is :stroke | :hold_then_stroke { tab.finger_move(trunk, 180, y) }
  tab.finger_up()
}

test "a touch that lands on a moving page uses no tool however it goes on, but does at rest" {
  set_time_limit(180s)
  tab = open_ready_for(each(Work.all))
  for row, course in Course.all {
    (before, count, y) = (saved_oak(tab), contents(tab), 398.0 + F64(row) * 52.0)
    tab.scroll_by(trunk, 0, if row % 2 == 0 { 60.0 } else { -60.0 })
    wait(100ms)
    touch(tab, course, y)
    wait(1s)
    expect saved_oak(tab) == before
    touch(tab, course, y)
    expect (contents(tab) - count).abs() == if course is :tap | :hold { 1 } else { 3 }
  }
}
