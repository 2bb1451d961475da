import test_tabs { css, open_tab, role, wait }
import ./helpers { by_color, click_at, oak_on, open_with }

with test_tabs

test "the sound stays off once it's turned off" {
  tab = open_with(oak_on(0, []))
  expect tab.attribute("Sound", "aria-pressed") == "true"
  tab.click("Sound")
  tab.reload()
  expect tab.attribute("Sound", "aria-pressed") == "false"
}
