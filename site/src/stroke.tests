// How a stroke goes on and ends. The tests of what makes a finger's touch one are in gesture.tests.
import test_tabs { css, wait }
import ./helpers {
  Work, by_color, contents, has_hole, holes_made, oak_on, open_ready_for, open_with, saved_oak,
  trunk,
}

with test_tabs

test "a quick drag drills every cell on its way, and stops when it's let go" {
  tab = open_with(oak_on(100, []))
  tab.click("Mirror left and right")
  tab.point_at(trunk, 60, 190)
  tab.pointer_down()
  tab.point_at(trunk, 180, 190)
  tab.pointer_up()
  tab.point_at(trunk, 300, 190)
  wait(5s)
  expect by_color(tab, ".holes .hole") == [10, 0, 0, 0]
  expect has_hole(tab, "green", 150, 190) and has_hole(tab, "green", 570, 190)
}

test "a stroke ends when the browser takes the pointer away, as it does for a context menu" {
  tab = open_with(oak_on(100, []))
  tab.point_at(trunk, 60, 190)
  tab.pointer_down()
  tab.fire_event(trunk, "lostpointercapture")
  tab.point_at(trunk, 300, 190)
  expect holes_made(tab) == 1
}

test "scrolling with the mouse's button held drills nothing more" {
  tab = open_ready_for(:drilling)
  tab.point_at(trunk, 360, 190)
  tab.pointer_down()
  tab.scroll_by(trunk, 0, 100)
  wait(1s)

  // A hand is never quite still.
  tab.point_at(trunk, 361, 375)
  tab.pointer_up()
  expect contents(tab) == 1
}

test "a stroke goes no further once the page has moved under it, whatever moved it" {
  set_time_limit(180s)
  tab = open_ready_for(each(Work.all))
  for row, (is_finger, is_scroll) in [(false, false), (false, true), (true, false), (true, true)] {
    y = 294.0 + F64(row) * 104.0
    if is_finger {
      tab.finger_down(trunk, 120, y)
    } else {
      tab.point_at(trunk, 120, y)
      tab.pointer_down()
    }

    before = saved_oak(tab)
    if is_scroll { tab.scroll_by(trunk, 0, 30) } else { tab.resize(400 + row * 10, 844) }
    wait(1s)
    if is_finger {
      tab.finger_up()
    } else {
      tab.point_at(trunk, 180, y)
      tab.pointer_up()
    }

    expect saved_oak(tab) == before
    wait(1s)
  }
}
