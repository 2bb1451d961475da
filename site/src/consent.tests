import json
import test_tabs { BrowserTab, becomes_true, css, open_tab, wait }
import ./helpers {
  by_color, click_at, date, drag, marks, oak_on, open_chalking, open_with, saved_oak, sketched,
  trunk, work_leftward,
}
import ./starters

with test_tabs

test "README.md's first picture goes from a bare oak to the ripe days" {
  set_time_limit(120s)
  tab = open_with(starters.first_oak())
  for control in ["Another oak", "A bare oak", "Chalk first"] { tab.click(control) }

  wait(1s)
  for i, width in ["Widest", "Wide", "Narrow", "Narrowest"] {
    tab.click(css(".tool b", text: width))
    click_at(tab, 60.0 + F64(i) * 30.0, 190)
  }

  expect tab.texts(css(".forecast li")) == ["6 moves", "0 drops", "0 dry"]
  for button in ["Drill the sketch", "Yes, drill", "Skip to the ripe days"] { tab.click(button) }

  expect date(tab) == "15 November, Year 1"
  expect tab.texts(css(".tally")) == List.filled(4, "1 of 1 full")
  expect tab.has_text(css(".news"), "The picture has come right.")
}

test "the sketch is drilled on a yes, all at once, and not on a no" {
  set_time_limit(120s)
  tab = open_chalking(starters.first_oak())
  tab.click("Pause")
  tab.click("Narrowest, for brown")
  drag(tab, 90, 210, y: 242)
  before = saved_oak(tab)
  tab.click("Drill the sketch")
  expect marks(tab) == [0, 0, 0, 2] and tab.is_visible("Drill 2 holes?")
  tab.click("No, not yet")
  expect saved_oak(tab) == before and not tab.is_disabled("Undo")
  tab.click("Drill the sketch")
  tab.click("Yes, drill")
  expect tab.is_disabled("Undo")
  tab.reload()
  expect by_color(tab, ".holes .hole") == [99, 81, 71, 42] and marks(tab) == [0, 0, 0, 0]
  expect saved_oak(tab).acorns == before.acorns and tab.is_disabled("Drill the sketch")
}

test "the calendar waits for the answer, and a yes ends the preview and sets the bird drilling" {
  tab = open_with(sketched(oak_on(0, [:green]), [1, 2]))
  tab.click("Drill the sketch")
  wait(1m)
  tab.press("escape")
  tab.click("See it ripe")
  tab.press_in("Drill the sketch", "enter")
  expect tab.is_focused("No, not yet")
  tab.press_in("Yes, drill", "enter")
  expect tab.is_visible("1 September") and not tab.is_checked("See it ripe")
  expect becomes_true(2s, () => tab.count(css(".knocking")) == 1)
  expect becomes_true(5s, () => tab.is_visible("2 September"))
  expect by_color(tab, ".holes .hole") == [1, 2, 0, 0] and marks(tab) == [0, 0, 0, 0]
}

fn open_asking() -> BrowserTab {
  tab = open_chalking(oak_on(0, []))
  work_leftward(tab, 3)
  tab.click("Drill the sketch")
  tab
}

test "nothing is drilled if another tab has changed the sketch, if only by a mark's color" {
  (first, second) = (open_asking(), open_tab("/"))
  (key, tiles, expected) = each(("1", 4, [4, 0, 0, 0]), ("2", 1, [2, 1, 0, 0]))
  second.press(key)
  work_leftward(second, tiles)
  first.click("Yes, drill")
  expect first.has_text(css(".toasts"), "the sketch has changed")
  for tab in [first, second] {
    expect marks(tab) == expected and saved_oak(tab).holes.is_empty()
  }
}

test "nothing is drilled at another oak, though it has the very same marks" {
  (first, second) = (open_asking(), open_tab("/"))
  for button in ["Another oak", "A bare oak"] { second.click(button) }

  work_leftward(second, 3)
  first.click("Yes, drill")
  expect first.has_text(css(".toasts"), "at another oak")
  expect marks(first) == [3, 0, 0, 0] and saved_oak(first).holes.is_empty()
}

test "nothing is drilled by a tab that missed the change" {
  tab = open_asking()
  changed = sketched(saved_oak(tab), [0])
  tab.store(:local, "oak", json.encode(changed), is_heard: false)
  tab.click("Yes, drill")
  expect tab.has_text(css(".toasts"), "the sketch has changed") and saved_oak(tab) == changed
}

test "the yes still counts if another tab has only passed days, and drilled elsewhere" {
  (first, second) = (open_asking(), open_tab("/"))
  second.click("Skip to the ripe days")
  for key in ["c", "4", "up", "up", "enter"] { second.press_in(trunk, key) }

  first.click("Yes, drill")
  expect saved_oak(first).holes.values() == [:brown, :green, :green, :green]
}

test "a drilled sketch outlasts a crash of the browser" {
  tab = open_asking()
  on_disk = tab.stored(:local, "oak")
  tab.click("Yes, drill")
  tab.store(:local, "oak", on_disk, is_heard: false)
  tab.reload()
  tab.click("Another oak")
  expect tab.texts(css(".choice b")) == ["0 holes", "3 holes", "224 holes", "A bare oak"]
}

test "a double click on either answer drills no hole of its own" {
  set_time_limit(120s)
  (answer, holes) = each(("Yes, drill", 1), ("No, not yet", 0))
  tab = open_with(sketched(oak_on(0, []), [0]))
  tab.resize(1280, 800)
  tab.click("Drill the sketch")
  tab.double_click(answer)
  expect saved_oak(tab).holes.size == holes
  wait(1s)
  tab.pointer_down()
  expect saved_oak(tab).holes.size == holes + 1
}
