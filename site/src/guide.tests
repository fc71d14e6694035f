// The guide that About opens.
import test_tabs { css, wait }
import ./tabs { is_paused, midges_in, open_paused, open_window, tangles_in, watched_in }

with test_tabs

test "the guide explains the cave and lists the keys" {
  set_time_limit(10m)
  tab = open_window(1, 880, 500)
  tab.click("About this cave")
  expect tab.is_visible("Every star is a hungry larva")
  expect tab.has_text(css("dialog"), "only the owner of the first thread")
  expect tab.has_text(css("dialog"), "lays three eggs and dies")
  expect tab.has_text(css("dialog"), "hold still for half a second")
  expect tab.has_text(css("dialog"), "press Feed on its card")
  expect tab.has_text(css("dl.shortcuts"), "Send a draft")
  expect tab.has_text(css("dl.shortcuts"), "Feed the watched larva")

  tab.click("Back to the cave")
  expect not tab.is_visible("Every star is a hungry larva")
}

test "no key reaches the cave while the guide is open, and Escape closes it before the card" {
  set_time_limit(10m)
  tab = open_paused(7, 880, 500)
  tab.press("n")
  tab.click("About this cave")
  for key in ["m", "d"] { tab.press(key) }
  wait(1s)

  tab.press("escape")
  expect not tab.is_visible("Every star is a hungry larva")
  expect tab.texts(css("aside h2")) == ["Larva 340"]
  tab.press("escape")
  expect watched_in(tab) is none
  expect is_paused(tab) and midges_in(tab) == 50 and tangles_in(tab) == 0
}
