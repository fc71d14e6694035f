// The guide that About opens.
import test_tabs { css }
import ./tabs { open_window }

with test_tabs

test "the guide explains the cave and lists the keys" {
  set_time_limit(10m)
  tab = open_window(1, 880, 500)
  tab.click("About this cave")
  expect tab.is_visible("Every star is a hungry larva")
  expect tab.has_text(css("dialog"), "only the owner of the first thread")
  expect tab.has_text(css("dialog"), "lays three eggs and dies")
  expect tab.has_text(css("dialog"), "hold still for half a second")
  expect tab.has_text(css("dialog"), "press Feed on its card")
  expect tab.has_text(css("dl.shortcuts"), "Send a draft")
  expect tab.has_text(css("dl.shortcuts"), "Feed the watched larva")

  tab.click("Back to the cave")
  expect not tab.is_visible("Every star is a hungry larva")
}
