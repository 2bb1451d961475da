import json
import test_tabs { BrowserTab, css, open_tab, wait }
import ./helpers { by_color, click_at, oak_on, open_with }

with test_tabs

fn walk(tab: BrowserTab, title: Str) {
  tab.click("Another oak")
  tab.click(css(".choice b", text: title))
}

test "an oak that's left for a bare one is still there, just as it was" {
  tab = open_with(oak_on(76, [:green, :brown]))
  walk(tab, "A bare oak")
  expect tab.count(css(".holes .hole")) == 0 and tab.is_visible("Play")
  tab.reload()
  walk(tab, "2 holes")
  expect by_color(tab, ".set .acorn") == [1, 0, 0, 1] and tab.is_visible("16 November")

  // The bare one had nothing to keep.
  tab.click("Another oak")
  expect tab.texts(css(".choice b")) == ["2 holes", "224 holes", "A bare oak"]
  expect tab.attribute(css("[aria-current] .brown"), "d") == "M90 190h0"
}

test "an oak that can't be saved isn't left" {
  tab = open_with(oak_on(76, [:green, :brown]))
  tab.set_storage_full(true)
  walk(tab, "A bare oak")
  expect tab.count(css(".holes .hole")) == 2
  tab.click("Another oak")
  expect tab.texts(css(".choice b")) == ["2 holes", "224 holes", "A bare oak"]
  tab.reload()
  expect tab.count(css(".holes .hole")) == 2
}

test "the days still pass when nothing can be saved" {
  tab = open_with(oak_on(0, [:green]))
  tab.set_storage_full(true)
  wait(25s)
  expect tab.has_text(css(".date"), "October")
}

test "two tabs tend one oak, and neither closes the other's holes" {
  set_time_limit(120s)
  first = open_with(oak_on(0, [:green]))
  second = open_tab("/")
  second.click("Wide, for gold")
  click_at(first, 90, 190)
  click_at(second, 90, 190)
  click_at(second, 120, 190)
  click_at(first, 150, 190)
  first.click("Play")
  wait(4s)
  for tab in [first, second] { expect by_color(tab, ".holes .hole") == [3, 1, 0, 0] }

  expect first.is_visible("Pause") and second.is_visible("Play")
  expect first.texts(css(".date")) == second.texts(css(".date"))
}

// The oak that the tab is at comes first.
fn choices(tab: BrowserTab) -> List<Text> {
  tab.click("Another oak")
  titles = tab.texts(css(".choice b"))
  tab.click("Stay here")
  titles
}

fn open_with_grove(text: Str) -> BrowserTab {
  tab = open_with(oak_on(76, [:green, :brown]))
  tab.store(:local, "grove", text)
  tab.reload()
  tab
}

test "a damaged oak doesn't take the rest of the grove with it" {
  one = json.encode(oak_on(76, [:green]))
  three = json.encode(oak_on(0, [:gold, :gold, :gold]))
  damaged = each(`{"day":900}`, "null", one.replace("green", "gold"))
  text = `{"oaks":[` + [one, damaged, three].join(",") + "]}"
  tab = open_with_grove(text)
  expect choices(tab) == ["2 holes", "1 hole", "3 holes", "A bare oak"]
  walk(tab, "3 holes")
  tab.reload()
  expect choices(tab) == ["3 holes", "2 holes", "1 hole", "A bare oak"]
  expect tab.stored(:local, "grove.replaced") == text
}

test "a grove that can't be read at all is set aside, and gives way to the sunflower" {
  text = each(`{"oaks":[{"year":1,"da`, `{"oaks":7}`, "[]")
  tab = open_with_grove(text)
  expect choices(tab) == ["2 holes", "224 holes", "A bare oak"]
  walk(tab, "A bare oak")
  tab.reload()
  expect choices(tab) == ["0 holes", "2 holes", "224 holes", "A bare oak"]
  expect tab.stored(:local, "grove.unread") == text
}
