import test_tabs { css, wait }
import ./helpers { holes_made, oak_on, open_with, trunk }

with test_tabs

test "a double click that closes a dialog doesn't drill, though a later click there does" {
  set_time_limit(120s)
  (dialog, button) = each(
    ("Another oak", ".choice:last-child"),
    ("Another oak", ".choice[aria-current]"),
    ("Another oak", "dialog footer button"),
    ("Help", "dialog footer button"),
  )

  // At this size, each of those buttons lies over a cell.
  tab = open_with(oak_on(100, []))
  tab.resize(2000, 1600)
  tab.click(dialog)
  tab.double_click(css(button))
  expect holes_made(tab) == 0
  wait(1s)
  tab.pointer_down()
  tab.pointer_up()
  expect holes_made(tab) == 1
}

test "a double click that dismisses a toast over the trunk doesn't drill" {
  tab = open_with(oak_on(100, []))
  tab.resize(390, 500)
  tab.visit("/?picture=gyy")
  tab.scroll_by(trunk, 0, 300)
  tab.double_click(css(".toasts button"))
  expect holes_made(tab) == 0
  wait(1s)
  tab.pointer_down()
  expect holes_made(tab) == 1
}
