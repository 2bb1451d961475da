import test_tabs { becomes_true, css, open_blank_tab, open_tab, wait }
import ./calendar
import ./helpers { by_color, date, oak_on, open_with }
import ./starters

with test_tabs

test "the owl ripens, falls, sprouts, and ripens again the next year" {
  set_time_limit(120s)
  tab = open_tab("/")
  tab.click("Pause")
  expect date(tab) == "15 October, Year 1" and tab.is_visible("The picture ripens in 31 days.")
  expect tab.attribute(css(".hand"), "transform") == "rotate(43.9)"
  for year in 1..=2 {
    tab.click("Skip to the ripe days")
    expect date(tab) == "15 November, Year {year}" and tab.has_text(css(".news"), "has come right")
    expect by_color(tab, ".set .acorn") == [99, 81, 71, 40]
    expect tab.texts(css(".tally"))
      == ["99 of 99 full", "81 of 81 full", "71 of 71 full", "40 of 40 full"]
    tab.click("Skip to spring")
    expect tab.count(css(".sapling")) == 4 * year and tab.count(css(".fallen .acorn")) == 291 - 4
    tab.click("Skip to the next harvest")
    expect date(tab) == "1 September, Year {year + 1}"
    expect by_color(tab, ".holes .hole") == [99, 81, 71, 40]

    // The ground is clear, and the new harvest's very first acorn is in.
    expect tab.count(css(".fallen .acorn")) == 0 and by_color(tab, ".set .acorn") == [1, 0, 0, 0]
  }
}

test "the picture is only called right while every acorn can be seen in it" {
  tab = open_with(oak_on(74, [:green, :green, :gold]))
  always(
    () => tab.has_text(css(".news"), "has come right") == (tab.count(css(".set .acorn")) == 3),
    () => {
      expect becomes_true(10s, () => tab.has_text(css(".news"), "has come right"))
      expect becomes_true(30s, () => date(tab) == "21 November, Year 1")
    },
  )
}

test "a pause stops the calendar, and a faster pace hurries it" {
  tab = open_with(oak_on(0, [:green]))
  tab.click("Pause")
  wait(5s)
  expect date(tab) == "1 September, Year 1"
  tab.click("Play")
  expect not becomes_true(5s, () => date(tab) == "11 September, Year 1")
  tab.click("8×")
  expect becomes_true(3s, () => date(tab) == "1 October, Year 1")
}

test "skipping ahead leaves a paused owl paused, and a playing one playing" {
  set_time_limit(120s)
  (is_paused, button, later) = each((true, "Play", "15 November"), (false, "Pause", "16 November"))
  tab = open_with(starters.first_oak())
  if is_paused { tab.click("Pause") }
  tab.click("Skip to the ripe days")
  expect date(tab) == "15 November, Year 1" and tab.is_visible(button)
  wait(4s)
  expect date(tab) == "{later}, Year 1" and tab.is_visible(button)
}

test "the owl waits for a newcomer who has asked for reduced motion" {
  tab = open_blank_tab()
  tab.set_reduced_motion(true)
  tab.visit("/")
  wait(2s)
  expect date(tab) == "15 October, Year 1" and tab.is_visible("Play")
}

test "skipping ahead in the middle of a move leaves no acorn in the air" {
  tab = open_with(oak_on(19, [:green, :green, :gold, :brown, :brown]))
  expect becomes_true(3s, () => tab.count(css(".airborne .acorn")) == 1)
  tab.click("Skip to the ripe days")
  expect tab.count(css(".airborne .acorn, .rattling")) == 0 and tab.count(css(".set .acorn")) == 5
}

test "the calendar waits until the bird has made the day's moves" {
  tab = open_with(oak_on(19, [:green, :gold, :russet, :russet, :brown, :brown]))

  // On the 21st it moves the first acorn, and then flies all the way down for a fresh one.
  expect becomes_true(5s, () => date(tab) == "22 September, Year 1")
  expect by_color(tab, ".set .acorn") == [1, 1, 0, 0]
}

test "the wheel's star is at the middle of the ripe days" {
  tab = open_with(oak_on(77, []))
  expect tab.attribute(css(".hand"), "transform") == "rotate(76.4)"
  expect tab.count(css("[transform='rotate(76.4)'] > .ripe")) == 1
}

test "the page shows every date of the year, in order" {
  set_time_limit(120s)
  tab = open_with(oak_on(0, [:green]))
  tab.click("8×")
  for day in 1..=365 {
    yesterday = date(tab)
    expect becomes_true(5s, () => date(tab) != yesterday)
    expect date(tab) == "{calendar.date_of(day % 365)}, Year {1 + day / 365}"
  }
}

test "a bird that's told not to press doesn't do so on the days that are skipped" {
  tab = open_with(oak_on(0, [:green, :gold]))
  tab.click("The bird presses too")
  tab.click("Skip to the ripe days")
  expect date(tab) == "15 November, Year 1"
  expect tab.count(css(".set .acorn, .fallen .acorn")) == 0
}

test "a bird that's told not to press still doesn't after a reload" {
  tab = open_with(oak_on(70, [:green]))
  tab.click("The bird presses too")
  tab.reload()
  wait(6s)
  expect tab.count(css(".set .acorn")) == 0
}

test "the calendar waits for a dialog, and then goes on if it was playing" {
  (open, close) = each(("Another oak", "Stay here"), ("Help", "Back to the oak"))
  is_paused = each(false, true)
  tab = open_with(oak_on(44, [:green]))
  if is_paused { tab.click("Pause") }
  tab.click(open)
  wait(1m)
  tab.click(close)
  expect date(tab) == "15 October, Year 1"
  wait(1s)
  expect date(tab) == if is_paused { "15 October, Year 1" } else { "16 October, Year 1" }
}
