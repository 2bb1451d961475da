import json
import test_tabs { BrowserTab, css, open_blank_tab, wait }
import ./acorn { Width }
import ./grid { Cell }
import ./oak { Oak }

// An oak with these holes along its top row, where they're at x = 60, 90, 120… and y = 190.
pub fn oak_on(day: Int, widths: [Width]) -> Oak {
  var tree = Oak()
  for cell, width in widths { _ = tree.drill(cell, width) }
  for _ in 0..day { _ = tree.pass_day_with_help() }

  tree
}

// The sound is off, which lets most tests stay in the simulated browser.
pub fn open_with(
  tree: Oak,
  browser: Str = "tab",
  is_phone: Bool = false,
  in_grove: Oak? = none,
  frame_rate: Int = 10,
) -> BrowserTab {
  tab = open_blank_tab(browser: browser)
  if is_phone { tab.add_touch_screen() }
  tab.store(:local, "oak", json.encode(tree))
  if in_grove is some(other) {
    tab.store(:local, "grove", json.fill(`{"oaks": [?]}`, other))
  }

  tab.store(:local, "sound", "false")
  tab.set_frame_rate(frame_rate)
  tab.visit("/")
  tab
}

// How many of the matches are green, gold, russet and brown.
pub fn by_color(tab: BrowserTab, selector: Str) -> List<Int> {
  Width.all.map(width => tab.count(css("{selector}.{width.name}")))
}

pub fn has_hole(tab: BrowserTab, color: Str, x: Int, y: Int) -> Bool {
  tab.count(css(".holes .hole.{color}[cx='{x}'][cy='{y}']")) == 1
}

pub fn has_acorn(tab: BrowserTab, selector: Str, x: Int, y: Int) -> Bool {
  tab.count(css("{selector}[transform^='translate({x} {y})']")) == 1
}

// The holes that the bird has yet to reach count too.
pub fn holes_made(tab: BrowserTab) -> Int { tab.count(css(".holes .hole, .cross")) }

pub fn date(tab: BrowserTab) -> Text { tab.texts(css(".date, .year")).join(", ") }

pub const trunk = "The oak's trunk"

pub fn click_at(tab: BrowserTab, x: F64, y: F64) {
  tab.point_at(trunk, x, y)
  tab.pointer_down()
  tab.pointer_up()
}

pub fn drag(tab: BrowserTab, from_x: F64, to_x: F64, y: F64 = 190.0) {
  tab.point_at(trunk, from_x, y)
  tab.pointer_down()
  tab.point_at(trunk, to_x, y)
  tab.pointer_up()
}

// Uses the tool on that many tiles by the keys, from the middle of the trunk or the last tile.
pub fn work_leftward(tab: BrowserTab, tiles: Int) {
  for _ in 0..tiles {
    for key in ["left", "enter"] { tab.press_in(trunk, key) }
  }
}

pub fn open_chalking(tree: Oak) -> BrowserTab {
  tab = open_with(tree)
  tab.click("Chalk first")
  tab
}

pub fn marks(tab: BrowserTab) -> List<Int> { by_color(tab, ".scene .mark") }

pub fn has_mark(tab: BrowserTab, color: Str, x: Int, y: Int) -> Bool {
  tab.count(css(".scene .mark.{color}[d^='M{x} {y}m']")) == 1
}

pub fn saved_oak(tab: BrowserTab) -> Oak { json.decode<Oak>(tab.stored(:local, "oak") else "") }

// The same oak, with gold marks on these tiles.
pub fn sketched(take tree: Oak, cells: [Cell], id: Str = "id") -> Oak {
  tree.redraw(tree.marks_with(cells, :gold), id)
  tree
}

// Every way that a stroke can change an oak.
pub type Work = drilling | chalking | rubbing_out | pressing

// A paused oak in a phone's window, on which this work would change any tile.
pub fn open_ready_for(work: Work) -> BrowserTab {
  tree = match work {
    :drilling | :chalking => Oak()
    :rubbing_out => sketched(Oak(), List.filled_by(grid.cell_count, cell => cell))
    :pressing => oak_on(0, List.filled(grid.cell_count, Width.green))
  }

  tab = open_with(tree, is_phone: true)
  tab.press(match work {
    :drilling => "1"
    :chalking => "c"
    :rubbing_out => "6"
    :pressing => "5"
  })

  if tab.is_visible("Pause") { tab.press("p") }
  tab.resize(390, 844)
  wait(1s)
  tab
}

// Each tile that's worked on adds one to this, or takes one away.
pub fn contents(tab: BrowserTab) -> Int {
  tree = saved_oak(tab)
  tree.holes.size + tree.sketch.marks.size + tree.acorns.size
}
