import test_tabs { css, wait }
import ./tabs { figures, hints, hints_in, is_paused, midges_in, open_window, tangles_in }

with test_tabs

test "the buttons and keys release midges, send drafts and pause, and the hint goes as they do" {
  set_time_limit(10m)
  tab = open_window(1, 880, 500)
  expect hints_in(tab) == hints

  tab.click("Release midges")
  wait(20ms)
  expect 74 <= midges_in(tab) <= 75
  expect hints_in(tab) == hints[1..]

  tab.press("d")
  wait(3s)
  expect tangles_in(tab) > 30 and hints_in(tab) == hints[2..]

  for key in ["n", "escape"] { tab.press(key) }
  expect tab.count(css(".hint")) == 0 and tab.count(css("aside")) == 0

  tab.click("Pause")
  paused_at = figures(tab)
  wait(2s)
  expect figures(tab) == paused_at and is_paused(tab)

  tab.press("m")
  wait(1s)
  expect figures(tab) != paused_at and not is_paused(tab)
}

test "the hint is all in sight and clear of the title, in windows of every shape" {
  set_time_limit(10m)
  tab = open_window(1, 667, 375)
  var spoiled = List<(Int, Int)>()
  for width in [667, 320, 375, 568, 705, 844, 1200] {
    for height in [375, 320, 480, 667, 1080] {
      // Nothing is as small as this both ways.
      if width + height < 800 { continue }
      tab.resize(width, height)
      (hint, title) = (tab.bounding_box(css(".hint")), tab.bounding_box(css("h1")))
      if hint.y < 0.0 or hint.y + hint.height > title.y { spoiled.push((width, height)) }
    }
  }

  expect spoiled == []
}
