import json
import test_tabs { BrowserTab, css, open_tab }
import ./helpers { oak_on, open_with, saved_oak, work_leftward }
import ./pattern

with test_tabs

type Deed = walk_to_bare | walk_to_latest | walk_to_earliest | drill | skip | reload

// The other tab misses what a turn saves, unless `is_heard`.
data Turn { is_second_tab: Bool, deed: Deed, is_heard: Bool }
type Turns = List<Turn> where it.size <= 10

fn open_two_oaks(browser: Str) -> BrowserTab {
  open_with(oak_on(70, [:brown]), browser: browser, in_grove: oak_on(70, [:gold]), frame_rate: 1)
}

// The oak on the page comes first.
fn saved_oaks(tab: BrowserTab) -> List<Oak> {
  grove = json.parse(tab.stored(:local, "grove") else "")
  var oaks = grove.at("oaks").decode<List<Oak>>()
  oaks.insert(0, saved_oak(tab))
  oaks
}

fn pictures_of(oaks: [Oak]) -> List<Text> {
  oaks.filter(tree => not tree.holes.is_empty()).map(tree => pattern.to_link(tree.holes)).sorted()
}

fn has_picture(oaks: [Oak], wanted: Oak) -> Bool {
  oaks.any(tree => wanted.holes.all((cell, width) => tree.holes.get(cell) == width))
}

fn act(tab: BrowserTab, deed: Deed) {
  if deed is :walk_to_bare | :walk_to_latest | :walk_to_earliest { tab.click("Another oak") }
  match deed {
    :walk_to_bare => tab.click("A bare oak")
    :walk_to_latest => tab.click(css(".choice:nth-child(2)"))
    :walk_to_earliest => tab.click(css(".choice:nth-child({tab.count(css(".choice")) - 1})"))
    :drill => work_leftward(tab, 1)
    :skip => tab.click(css(".almanac > button"))
    :reload => tab.reload()
  }
}

test "whatever two tabs do, no saved picture is lost, doubled or changed but by a drill" (
  turns: Turns,
) {
  set_time_limit(180s)
  tabs = [open_two_oaks("first"), open_two_oaks("second")]
  for turn in turns {
    (tab, other) = if turn.is_second_tab { (tabs[1], tabs[0]) } else { (tabs[0], tabs[1]) }
    var expected = saved_oaks(tab)
    act(tab, turn.deed)
    after = saved_oaks(tab)
    if turn.deed == :drill and after[0].holes.keys().last() is some(cell) {
      _ = expected[0].drill(cell, :green)
    }

    expect pictures_of(after) == pictures_of(expected)

    // The tabs are in browsers of their own, so that the test decides what each one hears.
    for key in ["grove", "oak"] {
      other.store(:local, key, tab.stored(:local, key), is_heard: turn.is_heard)
    }
  }
}

test "when two tabs act in the same instant, every picture that either saved is kept" {
  set_time_limit(180s)
  tabs = [open_two_oaks("first"), open_two_oaks("second")]
  keys = ["grove", "oak"]
  before = keys.map(key => tabs[0].stored(:local, key))
  for tab in tabs {
    act(tab, each(Deed.walk_to_bare, Deed.walk_to_latest, Deed.drill, Deed.skip))
  }

  made = tabs.flat_map(tab => saved_oaks(tab))

  // Where both have written a key, either text may be the one that stays.
  var late_writes = List<(BrowserTab, Text, Text?)>()
  for i, key in keys {
    favored = each(0, 1)
    winner = if tabs[favored].stored(:local, key) == before[i] { 1 - favored } else { favored }
    late_writes.push((tabs[1 - winner], key, tabs[winner].stored(:local, key)))
  }

  for (loser, key, text) in late_writes { loser.store(:local, key, text) }

  // The tab that heard last has the final word.
  kept = saved_oaks(late_writes[1].0)
  for tree in made { expect has_picture(kept, tree) }
}

test "whatever is done next, in this tab or a new one, the bird presses only if it was left to" {
  tab = open_two_oaks("only")
  presses = each(false, true)
  for _ in 0..if presses { 2 } else { 1 } { tab.click("The bird presses too") }

  act(tab, each(Deed.walk_to_latest, Deed.drill, Deed.reload))
  latest = if each(false, true) { open_tab("/", browser: "only") } else { tab }
  act(latest, :skip)
  expect saved_oaks(latest)[0].is_whole() == presses
}

test "a crash that undoes any of the latest saves loses no picture that was drilled" {
  set_time_limit(120s)
  tab = open_two_oaks("only")
  on_disk = Map.of(["grove", "oak"], key => (key, tab.stored(:local, key)))
  for deed in [Deed.drill, each(Deed.walk_to_bare, Deed.walk_to_latest, Deed.skip), :drill] {
    act(tab, deed)
  }

  made = saved_oaks(tab)
  for key, text in on_disk {
    if each(false, true) { tab.store(:local, key, text, is_heard: false) }
  }

  tab.reload()
  for tree in made { expect has_picture(saved_oaks(tab), tree) }
}

test "a new sketch is kept if another tab saves over it in the same instant" {
  set_time_limit(120s)
  (chalker, other) = (open_two_oaks("first"), open_two_oaks("second"))
  chalker.click("Chalk first")
  act(chalker, :drill)
  act(other, each(Deed.walk_to_bare, Deed.drill, Deed.skip))
  (sketch, theirs) = (saved_oaks(chalker)[0].sketch, saved_oaks(other))
  for key in ["grove", "oak"] { chalker.store(:local, key, other.stored(:local, key)) }

  kept = saved_oaks(chalker)
  expect sketch.marks.size == 1 and kept.any(tree => tree.sketch == sketch)
  expect theirs.all(tree => kept.has(tree))
}
