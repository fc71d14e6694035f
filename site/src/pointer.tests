import test_tabs { BrowserTab, css, wait }
import ./tabs { open_cave }

with test_tabs

const canvas = css("canvas")

// The hint names whichever of these the viewer hasn't done.
fn is_unstirred(tab: BrowserTab) -> Bool {
  wait(20ms)
  tab.texts(css(".hint span")) == ["Tap to release midges.", "Drag to send a draft."]
}

test "a right click is for the browser's menu, and releases no midges" {
  set_time_limit(10m)
  tab = open_cave()
  tab.right_click(canvas)
  expect is_unstirred(tab)
}

test "a second finger that only rests on the screen doesn't make the first one blow" {
  set_time_limit(10m)
  tab = open_cave(has_touch_screen: true)
  tab.finger_down(canvas, 100.0, 100.0, finger: 1)
  tab.finger_down(canvas, 700.0, 100.0, finger: 2)
  tab.finger_up(finger: 2)
  tab.finger_move(canvas, 115.0, 100.0, finger: 1)
  tab.finger_up(finger: 1)
  expect is_unstirred(tab)
}
