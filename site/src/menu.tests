import test_tabs { css, open_tab, role, wait }
import ./helpers { by_color, click_at, oak_on, open_with }

with test_tabs

test "the sound stays off once it's turned off" {
  tab = open_tab("/")
  expect tab.attribute("Sound", "aria-pressed") == "true"
  click_at(tab, 60, 190)
  wait(3s)
  tab.click("Sound")
  tab.reload()
  expect tab.attribute("Sound", "aria-pressed") == "false"
}
