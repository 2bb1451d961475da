import json
import test_tabs { BrowserTab, css, open_tab, wait }
import ./helpers {
  by_color, click_at, marks, oak_on, open_chalking, open_with, saved_oak, sketched, work_leftward,
}

with test_tabs

const warning = ".toasts [data-kind=warning]"

fn walk(tab: BrowserTab, title: Str) {
  tab.click("Another oak")
  tab.click(css(".choice b", text: title))
}

// The oak that the tab is at comes first.
fn choices(tab: BrowserTab) -> List<Text> {
  tab.click("Another oak")
  titles = tab.texts(css(".choice b"))
  tab.click("Stay here")
  titles
}

fn open_with_grove(text: Str) -> BrowserTab {
  tab = open_with(oak_on(76, [:green, :brown]))
  tab.store(:local, "grove", text)
  tab.reload()
  tab
}

// This tab still shows the oak with two holes, and one with a single hole in the grove. It was
// frozen while another tab walked to that one, and drilled it twice more.
fn open_behind_the_times() -> BrowserTab {
  left = oak_on(76, [:green, :brown])
  tab = open_with_grove(json.encode(Grove { oaks: [oak_on(0, [:gold])] }))
  tab.click("Pause")
  tab.store(:local, "grove", json.encode(Grove { oaks: [left] }), is_heard: false)
  tab.store(:local, "oak", json.encode(oak_on(0, [:gold, :gold, :gold])), is_heard: false)
  expect choices(tab) == ["2 holes", "1 hole", "A bare oak"]
  tab
}

// Walking

test "an oak that's left for a bare one is still there, just as it was" {
  tab = open_with(oak_on(76, [:green, :brown]))
  walk(tab, "A bare oak")
  expect tab.count(css(".holes .hole")) == 0 and tab.is_visible("Play")
  tab.reload()
  walk(tab, "2 holes")
  expect by_color(tab, ".set .acorn") == [1, 0, 0, 1] and tab.is_visible("16 November")

  // The bare one had nothing to keep.
  tab.click("Another oak")
  expect tab.texts(css(".choice b")) == ["2 holes", "224 holes", "A bare oak"]
  expect tab.attribute(css("[aria-current] .brown"), "d") == "M90 190h0"
}

test "of two oaks that are just alike, a walk takes only one from the grove" {
  twin = oak_on(0, [:gold])
  tab = open_with_grove(json.encode(Grove { oaks: [twin, twin] }))
  tab.click("Another oak")
  tab.click(css(".choice:nth-child(3)"))
  expect choices(tab) == ["1 hole", "2 holes", "1 hole", "A bare oak"]
}

test "an oak with only chalk is kept, and its card shows and counts its marks" {
  tab = open_chalking(oak_on(0, []))
  work_leftward(tab, 3)
  left = saved_oak(tab)
  walk(tab, "224 holes")
  expect marks(tab) == [0, 0, 0, 0]
  tab.reload()
  tab.click("Another oak")
  expect tab.texts(css(".choice b, .mark-count"))
    == ["224 holes", "0 marks", "0 holes", "3 marks", "A bare oak"]
  expect by_color(tab, ".choice:nth-child(2) .mark") == [3, 0, 0, 0]
  tab.click(css(".choice b", text: "0 holes"))
  expect marks(tab) == [3, 0, 0, 0] and saved_oak(tab) == left
}

// Full storage

test "an oak that can't be saved isn't left" {
  tab = open_with(oak_on(76, [:green, :brown]))
  tab.set_storage_full(true)
  walk(tab, "A bare oak")
  expect tab.count(css(".holes .hole")) == 2
  tab.click("Another oak")
  expect tab.texts(css(".choice b")) == ["2 holes", "224 holes", "A bare oak"]
  tab.reload()
  expect tab.count(css(".holes .hole")) == 2
}

test "a sketch that can't be saved in the grove isn't left" {
  tab = open_with(sketched(Oak(), [0, 1]))
  tab.set_storage_full(true)
  walk(tab, "A bare oak")
  expect marks(tab) == [0, 2, 0, 0]
}

test "an oak stays in the grove if the walk to it can't be saved" {
  tab = open_with(oak_on(0, []))
  tab.set_storage_full(true)
  walk(tab, "224 holes")
  expect choices(tab) == ["224 holes", "224 holes", "A bare oak"]
  tab.reload()
  expect choices(tab) == ["0 holes", "224 holes", "A bare oak"]
}

test "a hole that couldn't be saved is kept by a walk, once there's room" {
  tab = open_with(oak_on(76, [:green, :brown]))
  tab.click("Pause")
  tab.set_storage_full(true)
  work_leftward(tab, 1)
  walk(tab, "A bare oak")
  tab.set_storage_full(false)
  walk(tab, "A bare oak")
  tab.reload()
  expect choices(tab) == ["0 holes", "3 holes", "224 holes", "A bare oak"]
}

test "the days still pass when nothing can be saved" {
  tab = open_with(oak_on(0, [:green]))
  tab.set_storage_full(true)
  wait(25s)
  expect tab.has_text(css(".date"), "October")
}

// Other tabs

test "two tabs tend one oak, and neither closes the other's holes" {
  set_time_limit(120s)
  first = open_with(oak_on(0, [:green]))
  second = open_tab("/")
  second.click("Wide, for gold")
  click_at(first, 90, 190)
  click_at(second, 90, 190)
  click_at(second, 120, 190)
  click_at(first, 150, 190)
  first.click("Play")
  wait(4s)
  for tab in [first, second] { expect by_color(tab, ".holes .hole") == [3, 1, 0, 0] }

  expect first.is_visible("Pause") and second.is_visible("Play")
  expect first.texts(css(".date")) == second.texts(css(".date"))
}

test "two tabs that walk to different oaks end up at the later one, and lose neither" {
  first = open_with(oak_on(76, [:green, :brown]))
  second = open_tab("/")
  second.click("Another oak")
  walk(first, "A bare oak")
  work_leftward(first, 1)
  second.click(css(".choice b", text: "224 holes"))
  for tab in [first, second] {
    expect choices(tab) == ["224 holes", "1 hole", "2 holes", "A bare oak"]
  }

  expect first.is_visible("Play") and second.is_visible("Pause")
}

test "a tab that missed another's walk keeps the oak that it didn't know of" {
  tab = open_behind_the_times()
  walk(tab, "A bare oak")
  tab.reload()
  expect choices(tab) == ["0 holes", "3 holes", "2 holes", "A bare oak"]
}

test "a tab that missed another's drilling doesn't bring back the oak as it was" {
  tab = open_behind_the_times()
  walk(tab, "1 hole")
  expect tab.is_visible("That oak has changed in another tab. Have another look at the grove.")
  expect choices(tab) == ["3 holes", "2 holes", "A bare oak"]
}

test "a tab that missed another's drilling adds its hole to theirs" {
  tab = open_behind_the_times()
  work_leftward(tab, 1)
  tab.reload()
  expect by_color(tab, ".holes .hole") == [1, 3, 0, 0]
}

test "an oak isn't lost if another tab's clock saves over the walk to it" {
  tab = open_with_grove(json.encode(Grove { oaks: [oak_on(0, [:gold])] }))
  walk(tab, "1 hole")

  // The other tab hadn't yet heard of the walk, and passed a day at the oak that was left.
  tab.store(:local, "oak", json.encode(oak_on(77, [:green, :brown])), is_heard: each(true, false))
  wait(1s)
  tab.reload()
  expect choices(tab) == ["2 holes", "1 hole", "2 holes", "A bare oak"]
}

test "a sketch isn't lost if another tab's clock saves over the walk to it" {
  tab = open_with_grove(json.encode(Grove { oaks: [sketched(Oak(), [0, 1])] }))
  walk(tab, "0 holes")
  tab.store(:local, "oak", json.encode(oak_on(77, [:green, :brown])))
  walk(tab, "0 holes")
  expect marks(tab) == [0, 2, 0, 0]
}

test "marks that another tab rubs out aren't taken for lost" {
  first = open_chalking(oak_on(0, []))
  second = open_tab("/")
  work_leftward(first, 2)
  second.click("Rub out")
  work_leftward(second, 2)
  expect marks(first) == [0, 0, 0, 0] and choices(first) == ["0 holes", "224 holes", "A bare oak"]
}

test "an open tab doesn't bring back an oak when the page's storage is cleared" {
  tab = open_with(oak_on(76, [:green, :brown]))
  work_leftward(tab, 1)
  tab.store(:local, "oak", none)
  expect choices(tab) == ["291 holes", "224 holes", "A bare oak"]
}

// Damage

test "a damaged oak doesn't take the rest of the grove with it" {
  one = json.encode(oak_on(76, [:green]))
  three = json.encode(oak_on(0, [:gold, :gold, :gold]))
  damaged = each(`{"day":900}`, "null", one.replace("green", "gold"))
  text = `{"oaks":[` + [one, damaged, three].join(",") + "]}"
  tab = open_with_grove(text)
  expect choices(tab) == ["2 holes", "1 hole", "3 holes", "A bare oak"]
  walk(tab, "3 holes")
  tab.reload()
  expect choices(tab) == ["3 holes", "2 holes", "1 hole", "A bare oak"]
  expect tab.stored(:local, "grove.replaced") == text
}

test "a grove that can't be read at all is set aside, and gives way to the sunflower" {
  text = each(`{"oaks":[{"year":1,"da`, `{"oaks":7}`, "[]")
  tab = open_with_grove(text)
  expect choices(tab) == ["2 holes", "224 holes", "A bare oak"]
  walk(tab, "A bare oak")
  tab.reload()
  expect choices(tab) == ["0 holes", "2 holes", "224 holes", "A bare oak"]
  expect tab.stored(:local, "grove.unread") == text
}

test "when the page's oak is damaged, it's set aside and the grove is untouched" {
  tab = open_with_grove(json.encode(Grove { oaks: [oak_on(0, [:gold])] }))
  tab.store(:local, "oak", `{"day":900}`)
  tab.reload()
  walk(tab, "1 hole")
  expect choices(tab) == ["1 hole", "291 holes", "A bare oak"]
  expect tab.stored(:local, "oak.unread") == `{"day":900}`
}

test "someone whose oak can't be read is told, even if they've looked away" {
  tab = open_with(oak_on(0, []))
  tab.store(:local, "oak", `{"day":900}`)
  tab.reload()
  tab.click("Pause")
  wait(30s)
  expect tab.count(css(warning), showing: "Your saved oak couldn't be read") == 1
}

test "there's one warning for each save that has lost an oak, and none otherwise" {
  sound_oak = json.encode(oak_on(76, [:green]))
  texts = [sound_oak, sound_oak.replace("green", "gold"), sound_oak.replace("}", "")]
  (on_page, in_grove) = (each(0..3), each(0..3))
  tab = open_with(oak_on(0, []))
  tab.store(:local, "grove", `{"oaks":[` + [sound_oak, texts[in_grove]].join(",") + "]}")
  tab.store(:local, "oak", texts[on_page])
  if each(false, true) { tab.reload() }
  expect tab.count(css(warning)) == min(on_page, 1) + min(in_grove, 1)
}

test "damaged chalk costs no oak its holes, on the page or in the grove, and there's a warning" {
  (junk, is_json) = each((`[0,"gold"]`, true), ("[6,", false))
  grove = Grove { oaks: [sketched(oak_on(0, [:gold]), [6]), sketched(Oak(), [7])] }
  tab = open_with_grove(json.encode(grove).replace(`[6,"gold"]`, junk))
  on_page = json.encode(sketched(oak_on(76, [:green, :brown]), [6]))
  tab.store(:local, "oak", on_page.replace(`[6,"gold"]`, junk))
  if each(false, true) { tab.reload() }
  expect tab.count(css(warning)) == 2
  expect tab.count(css(warning), showing: "Some chalk") == if is_json { 2 } else { 1 }
  expect by_color(tab, ".set .acorn") == [1, 0, 0, 1] and marks(tab) == [0, 0, 0, 0]
  walk(tab, "0 holes")
  tab.reload()
  expect choices(tab) == ["0 holes", "2 holes", "1 hole", "A bare oak"]
  expect marks(tab) == [0, 1, 0, 0] and tab.count(css(warning)) == 0
}

// The spare copy of the holes

test "a hole outlasts a crash of the browser" {
  tab = open_with(oak_on(76, [:green, :brown]))
  on_disk = tab.stored(:local, "oak")
  work_leftward(tab, 1)
  tab.store(:local, "oak", on_disk, is_heard: false)
  tab.reload()
  expect choices(tab) == ["2 holes", "3 holes", "224 holes", "A bare oak"]
}

test "a picture that a crash took comes back once, though its spare copy is late" {
  tab = open_with(oak_on(0, []))
  on_disk = tab.stored(:local, "oak")
  work_leftward(tab, 3)
  spare = tab.stored(:unsent, "pictures")
  tab.store(:local, "oak", on_disk, is_heard: false)
  tab.store(:unsent, "pictures", "[]", is_heard: false)
  tab.reload()
  tab.store(:unsent, "pictures", spare)
  expect tab.is_visible("One of your pictures had gone missing. It's back in the grove.")
  tab.reload()
  expect choices(tab) == ["0 holes", "3 holes", "224 holes", "A bare oak"]
}

test "a drilled picture comes back when its oak is damaged, once there's room" {
  tab = open_with(oak_on(76, [:green, :brown]))
  work_leftward(tab, 1)
  tab.store(:local, "oak", `{"day":900}`)
  tab.set_storage_full(true)
  tab.reload()
  expect choices(tab) == ["291 holes", "224 holes", "A bare oak"]
  tab.set_storage_full(false)
  tab.reload()
  expect choices(tab) == ["291 holes", "3 holes", "224 holes", "A bare oak"]
}
