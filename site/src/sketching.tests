import json
import random
import test_tabs { BrowserTab, css, open_tab, wait }
import ./helpers { by_color, click_at, drag, has_mark, marks, oak_on, open_chalking, open_with }
import ./helpers { saved_oak, sketched, trunk, work_leftward }

with test_tabs

test "chalk is off for a newcomer, and is then remembered" {
  tab = open_with(oak_on(0, []))
  for is_on in [false, true, false] {
    expect tab.is_checked("Chalk first") == is_on
    tab.click("Chalk first")
    tab.reload()
  }
}

test "the keys and a finger chalk, the mirror copies them, and rubbing out is mirrored too" {
  set_time_limit(120s)
  tab = open_chalking(oak_on(0, []))
  for key in ["m", "4", "left", "left", "enter", "2"] { tab.press_in(trunk, key) }

  tab.finger_down(trunk, 60, 190)
  tab.finger_up()
  expect marks(tab) == [0, 2, 0, 2] and has_mark(tab, "gold", 660, 190)
  expect has_mark(tab, "brown", 345, 476) and has_mark(tab, "brown", 375, 476)
  tab.press("6")
  click_at(tab, 660, 190)
  tab.reload()
  expect marks(tab) == [0, 0, 0, 2] and saved_oak(tab).holes.is_empty()
}

test "a marked tile is drilled at the chosen width, and takes no acorn before that" {
  set_time_limit(120s)
  tab = open_chalking(oak_on(0, []))
  click_at(tab, 90, 190)
  tab.click("Wide, for gold")
  click_at(tab, 60, 190)
  tab.click("Chalk first")
  tab.click("Narrow, for russet")
  click_at(tab, 60, 190)
  wait(2s)
  expect by_color(tab, ".holes .hole") == [0, 0, 1, 0] and marks(tab) == [1, 0, 0, 0]
  expect tab.is_disabled("Undo")
  tab.click("Press in acorns")
  click_at(tab, 90, 190)
  expect tab.has_text(css(".advice"), "no hole there yet") and saved_oak(tab).acorns.is_empty()
}

test "a drag that began in chalk doesn't drill when the chalk is turned off" {
  set_time_limit(120s)
  tab = open_chalking(oak_on(0, []))
  tab.point_at(trunk, 60, 190)
  tab.pointer_down()
  if each(true, false) { tab.press("c") } else { tab.store(:local, "chalk", "false") }
  tab.point_at(trunk, 180, 190)
  expect not tab.is_checked("Chalk first")
  expect marks(tab) == [1, 0, 0, 0] and saved_oak(tab).holes.is_empty()
}

test "two tabs draw one sketch" {
  first = open_chalking(oak_on(0, []))
  second = open_tab("/")
  work_leftward(first, 3)
  second.click("Wide, for gold")
  work_leftward(second, 1)
  for tab in [first, second] { expect marks(tab) == [2, 1, 0, 0] }
}

test "Undo and Redo step through whole strokes, and a new one empties Redo" {
  set_time_limit(120s)
  tab = open_chalking(oak_on(0, []))
  drag(tab, 60, 180)
  tab.click("Wide, for gold")
  click_at(tab, 120, 190)
  tab.click("Rub out")
  click_at(tab, 60, 190)
  expect marks(tab) == [3, 1, 0, 0]
    and tab.is_visible("4 chalk marks")
    and saved_oak(tab).holes.is_empty()
  for expected in [[4, 1, 0, 0], [5, 0, 0, 0], [0, 0, 0, 0]] {
    tab.click("Undo")
    expect marks(tab) == expected
  }

  expect tab.is_disabled("Undo") and tab.is_disabled("Wipe the sketch")

  // The keys still work, though the button that had the focus is disabled.
  tab.press("ctrl+shift+z")
  expect marks(tab) == [5, 0, 0, 0] and not tab.is_disabled("Redo")
  tab.click("Narrowest, for brown")
  click_at(tab, 300, 190)
  expect marks(tab) == [5, 0, 0, 1] and tab.is_disabled("Redo")
}

test "a stroke that changed nothing is no step, and one that's undone midway ends there" {
  set_time_limit(120s)
  tab = open_chalking(oak_on(100, [:green]))
  drag(tab, 90, 120)
  tab.click("Wipe the sketch")
  tab.click("Undo")
  drag(tab, 60, 120)
  tab.click("Redo")
  expect marks(tab) == [0, 0, 0, 0]
  tab.point_at(trunk, 300, 190)
  tab.pointer_down()
  tab.press("ctrl+z")
  tab.point_at(trunk, 420, 190)
  tab.pointer_up()
  tab.click("Redo")
  expect marks(tab) == [1, 0, 0, 0]
}

test "sixty steps can be undone and redone" {
  set_time_limit(120s)
  tab = open_chalking(oak_on(0, []))
  tab.press_in(trunk, "left")
  for step in 0..60 {
    for key in ["{step % 4 + 1}", "enter"] { tab.press(key) }
  }

  for _ in 0..60 { tab.press("ctrl+z") }

  expect marks(tab) == [0, 0, 0, 0]
  for _ in 0..59 { tab.press("ctrl+shift+z") }

  expect marks(tab) == [0, 0, 1, 0]
}

// It has one green mark, one step to undo, and one to redo.
fn open_midway() -> BrowserTab {
  tab = open_chalking(oak_on(0, [:green]))
  work_leftward(tab, 2)
  tab.click("Undo")
  tab
}

fn open_steps(tab: BrowserTab) -> Int { ["Undo", "Redo"].count(name => not tab.is_disabled(name)) }

test "a drill or a walk in any tab empties Undo and Redo, but the passing days don't" {
  set_time_limit(120s)
  tab = open_midway()
  actor = if each(false, true) { open_tab("/") } else { tab }
  wait(2s)
  actor.click("Skip to the ripe days")
  expect open_steps(tab) == 2
  if each(false, true) {
    for key in ["c", "left", "up", "enter"] { actor.press_in(trunk, key) }
  } else {
    for _ in 0..2 {
      actor.click("Another oak")
      actor.click(css(".choice:nth-child(2)"))
    }
  }

  expect open_steps(tab) == 0 and marks(tab) == [1, 0, 0, 0]
}

test "a reload empties them, and so does another tab's chalking, even if it's taken back" {
  tab = open_midway()
  if each(false, true) {
    tab.reload()
  } else {
    other = open_tab("/")
    for button in ["Wipe the sketch", "Undo"] { other.click(button) }
  }

  expect open_steps(tab) == 0 and marks(tab) == [1, 0, 0, 0]
}

test "a tab that missed another's chalking doesn't undo it" {
  tab = open_midway()
  tab.click("Pause")
  tab.store(:local, "oak", json.encode(sketched(saved_oak(tab), [5])), is_heard: false)
  tab.click(each("Undo", "Redo"))
  expect open_steps(tab) == 0 and marks(tab) == [1, 1, 0, 0]
}

test "any run of strokes, wipes, Undo and Redo goes as a list of versions does, and harms nothing" {
  set_time_limit(180s)
  tree = oak_on(90, [:green, :green, :brown, :brown])
  tab = open_chalking(tree)
  for key in ["p", "left"] { tab.press_in(trunk, key) }

  var rng = random.new(each(1, 2, 3)), aim: Cell = 236
  var versions: List<Picture> = [Map()], at = 0
  for _ in 0..100 {
    var next = copy versions[at]
    deed = rng.below(12)
    match deed {
      0..=4 => {
        (arrow, step) = if aim == 236 { ("left", -1) } else { ("right", 1) }
        for key in [["1", "2", "3", "4", "6"][deed], arrow, "enter"] { tab.press(key) }

        aim += step
        if deed < 4 { next[aim] = Width.all[deed] } else { _ = next.swap_remove(aim) }
      }
      5 => if not next.is_empty() {
        tab.click("Wipe the sketch")
        next = Map()

        // The trunk lost its aim with the focus, and starts again from the middle.
        tab.press_in(trunk, "left")
        aim = 236
      }
      6 => tab.press("v")
      7..=9 => tab.press("ctrl+z")
      else => tab.press("ctrl+shift+z")
    }

    if next != versions[at] {
      versions = versions[..at + 1] + [next]
      at += 1
    } else if deed >= 7 {
      at = if deed <= 9 { max(at - 1, 0) } else { min(at + 1, versions.size - 1) }
    }

    now = saved_oak(tab)
    expect now.sketch.marks == versions[at]
    expect (tab.is_disabled("Undo"), tab.is_disabled("Redo")) == (at == 0, at == versions.size - 1)
    expect (now.day, now.holes, now.acorns, now.ground)
      == (90, tree.holes, tree.acorns, tree.ground)
  }
}

test "chalk that couldn't be saved can be undone, and is saved once there's room" {
  tab = open_chalking(oak_on(0, []))
  tab.set_storage_full(true)
  work_leftward(tab, 4)
  tab.click("Undo")
  tab.set_storage_full(false)
  tab.click("Undo")
  tab.reload()
  expect marks(tab) == [2, 0, 0, 0]
}
