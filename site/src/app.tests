import test_tabs { becomes_true, css, open_tab, wait }
import ./acorn { Width }
import ./helpers { by_color, has_acorn, oak_on, open_chalking, open_with, sketched }

with test_tabs

test "a first visit finds the owl half filled" {
  tab = open_tab("/")
  expect tab.count(css(".bark")) > 0
  expect by_color(tab, ".holes .hole") == [99, 81, 71, 40]

  // Of the first picking of 40, 11 are russet. Of the second, 19 of 71 are gold. 22 of the third
  // have come.
  expect by_color(tab, ".set .acorn") == [22 + 52, 19 + 29, 11, 0]
}

test "an acorn is drawn in its hole, smaller and yellower as the days pass" {
  tab = open_with(oak_on(15, [:brown, :green]))
  nut = css(".set .acorn")
  expect has_acorn(tab, ".set .green", 90, 190)
  expect tab.attribute(nut, "fill") == "hsl(98 56% 37%)"
  expect (tab.attribute(nut, "transform") else "").contains("scale(1.43)")
  expect becomes_true(10s, () => tab.attribute(nut, "fill") == "hsl(88 61% 39%)")
  expect (tab.attribute(nut, "transform") else "").contains("scale(1.345)")
}

test "a loose acorn rattles, is carried off, and settles in a tighter hole" {
  tab = open_with(oak_on(74, [:green, :gold]))
  expect has_acorn(tab, ".set .green", 60, 190)
  expect becomes_true(1s, () => has_acorn(tab, ".rattling .gold", 60, 190))
  expect tab.count(css(".set .acorn")) == 0
  expect becomes_true(1s, () => tab.count(css(".airborne .gold")) == 1)
  expect tab.count(css(".rattling")) == 0
  expect becomes_true(1s, () => has_acorn(tab, ".set .gold", 90, 190))

  // A younger acorn takes the place that it left.
  expect becomes_true(3s, () => has_acorn(tab, ".set .green", 60, 190))
}

test "the last acorn drops, sprouts where it lay, and leaves its hole for the next harvest" {
  set_time_limit(120s)
  tab = open_with(oak_on(94, [:green]))
  expect becomes_true(2s, () => tab.count(css(".airborne .acorn")) == 1)
  expect tab.count(css(".fallen .acorn, .basket")) == 0
  wait(1s)
  expect has_acorn(tab, ".fallen .acorn", 20, 884)
  tab.click("8×")
  expect becomes_true(30s, () => has_acorn(tab, ".sapling", 20, 884))
  expect tab.count(css(".fallen .acorn")) == 0
  expect becomes_true(2m, () => has_acorn(tab, ".set .green", 60, 190))
  expect tab.count(css(".basket")) == 1
}

test "acorns go on drying in the basket and on the ground" {
  tab = open_with(oak_on(0, []))
  expect by_color(tab, ".basket .acorn") == [12, 0, 0, 0]
  tab.click("Skip to the ripe days")
  expect by_color(tab, ".basket .acorn") == [3, 3, 3, 3]

  // This one was picked on day 75, and dropped as it turned gold on day 95.
  expect by_color(open_with(oak_on(115, [:green])), ".fallen .acorn") == [0, 0, 1, 0]
}

test "as the picture thins, every acorn is drawn once in every frame" {
  tab = open_with(oak_on(79, [:green, :green, :gold, :gold, :russet, :brown, :brown]))
  drawn = css(".set .acorn, .rattling .acorn, .airborne .acorn, .fallen .acorn")

  // Seven are in the tree, and one dropped in October for want of a second russet hole.
  always(
    () => tab.count(drawn) == 8,
    () => {
      expect becomes_true(70s, () => tab.count(css(".fallen .acorn")) == 8)
    },
  )
}

test "the panels leave the trunk clear, and nothing spills off the side" {
  set_time_limit(120s)
  tab = open_tab("/")
  for (width, height) in [(360, 740), (820, 1180), (1024, 600), (1920, 1080)] {
    tab.resize(width, height)
    expect not tab.overflows_horizontally(css("html, .panel"))
    for panel in tab.bounding_boxes(css(".panel")) {
      expect not panel.overlaps(tab.bounding_box(css(".scene")))
      expect panel.x >= 0.0 and panel.x + panel.width <= F64(width)
    }
  }
}

test "a trunk that's drilled all over at the last minute comes right" {
  set_time_limit(120s)
  var tree = oak_on(74, [])
  for cell in 0..472 { _ = tree.drill(cell, Width.all[cell % 4]) }

  tab = open_with(tree)
  tab.click("8×")
  expect becomes_true(5s, () => tab.count(css(".whole")) == 1)
  expect by_color(tab, ".set .acorn") == [118, 118, 118, 118]
}

test "a save that can't be read gives way to the owl" {
  tab = open_with(oak_on(0, []))
  tab.store(:local, "oak", `{"day": 900}`)
  tab.reload()
  expect tab.count(css(".holes .hole")) == 291
}

test "clicking about at random breaks nothing" {
  set_time_limit(180s)
  open_with(oak_on(30, [:green, :green, :gold, :russet, :brown])).run_random_steps(40)
}

test "only the twenty youngest saplings are drawn" {
  set_time_limit(120s)
  tree = oak_on(5 * 365 + 201, List.filled(24, Width.green))
  tab = open_with(tree)
  expect tree.ground.saplings.size == 24 and tab.count(css(".sapling")) == 20

  // Four are new, with three leaves each. Four have five, and the rest have seven.
  expect tab.count(css(".leaf")) == 4 * 3 + 4 * 5 + 12 * 7
}

test "with the longest forecast and the preview, every panel can be reached and no tile is covered" {
  set_time_limit(120s)
  tab = open_chalking(sketched(oak_on(0, List.filled(471, Width.brown)), [471]))
  tab.click("See it ripe")
  expect tab.is_visible("Try 471 more green holes, 470 more gold and 471 more russet.")
  for (width, height) in [
    (320, 640), (390, 800), (1024, 600), (1280, 720), (1280, 785), (1280, 800),
  ] {
    tab.resize(width, height)
    expect not tab.overflows_horizontally(css("html, .panel, .tool"))
    whole = tab.bounding_box(css(".page"))
    if width == 1280 { expect whole.height == F64(height) }
    for box in tab.bounding_boxes(css(".panel, .preview-label")) {
      expect not box.overlaps(tab.bounding_box(css(".preview")))
      expect box.y >= whole.y and box.y + box.height <= whole.y + whole.height
    }
  }
}
