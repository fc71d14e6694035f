import test_tabs { BrowserTab, css, wait }
import ./tabs { open_cave }

with test_tabs

test "the keys still zoom after a button has been clicked" {
  set_time_limit(10m)
  tab = open_cave()
  tab.click("Pause")
  tab.press("+")
  expect tab.is_visible("Zoom out")
}
