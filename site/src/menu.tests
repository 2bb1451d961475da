import test_tabs { css, open_tab, role, wait }
import ./helpers { click_at, oak_on, open_with }

with test_tabs

test "the sound stays off once it's turned off" {
  tab = open_tab("/")
  expect tab.attribute("Sound", "aria-pressed") == "true"
  click_at(tab, 60, 190)
  wait(3s)
  tab.click("Sound")
  tab.reload()
  expect tab.attribute("Sound", "aria-pressed") == "false"
}

test "the keys that the help lists do what it says" {
  tab = open_with(oak_on(0, [:green]))
  tab.click("Help")
  expect tab.has_text(role(:dialog), "Drill for russet")
  tab.click("Back to the oak")
  for i, title in ["Widest", "Wide", "Narrow", "Narrowest", "Press in acorns"] {
    tab.press("{i + 1}")
    expect tab.texts(css(".tool[aria-pressed=true] b")) == [title]
  }

  tab.press("m")
  tab.press("p")
  expect tab.is_checked("Mirror left and right") and tab.is_visible("Play")
}

test "the help explains each control for the sketch" {
  tab = open_with(oak_on(0, []))
  tab.click("Help")
  help = tab.texts(css("dialog p")).join(" ")
  for name in [
    "Chalk first", "Rub out", "Wipe the sketch", "Undo", "Redo", "See it ripe", "forecast",
    "Drill the sketch",
  ] {
    expect help.contains(name)
  }
}

test "the help explains the year wheel and its keys" {
  tab = open_with(oak_on(0, []))
  tab.click("Help")
  for words in ["a tile of the year wheel", "On the wheel, the left and right arrows"] {
    expect tab.has_text(role(:dialog), words)
  }
}
