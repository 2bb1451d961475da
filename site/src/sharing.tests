import test_tabs { css, open_tab }
import ./helpers { by_color, marks, oak_on, open_with, sketched }

with test_tabs

test "a link gives a friend the picture once, and keeps the oaks that they had" {
  set_time_limit(120s)
  tab = open_with(oak_on(0, [:green, :gold, :gold, :brown]))
  tab.click("Copy a link")
  query = (tab.copied() else "").cut('?').1 else ""
  expect query == "picture=gyyb" + "0".repeat(468)

  friend = open_tab("/?{query}", browser: "friend")
  expect by_color(friend, ".holes .hole") == [1, 2, 0, 1] and friend.address() == "/"
  friend.visit("/?{query}")
  friend.click("Another oak")
  friend.click(css(".choice b", text: "291 holes"))
  friend.visit("/?{query}")
  friend.click("Another oak")
  expect friend.texts(css(".choice b")) == ["4 holes", "291 holes", "224 holes", "A bare oak"]
}

test "a link that's cut short changes nothing, and says so" {
  tab = open_tab("/?picture=gyy")
  expect tab.is_visible("The picture in that link is damaged or cut short.")
  expect tab.count(css(".holes .hole")) == 291
}

test "a link carries no chalk, and following one's own keeps the sketch" {
  tab = open_with(sketched(oak_on(0, [:green]), [1, 2]))
  tab.click("Copy a link")
  query = (tab.copied() else "").cut('?').1 else ""
  expect query == "picture=g" + "0".repeat(471)
  tab.visit("/?{query}")
  expect marks(tab) == [0, 2, 0, 0]
}
