// The bar of buttons, which stay where they are.
import random
import shading { vec2 }
import test_tabs { BoundingBox, BrowserTab, css, wait }
import ./controls { Action }
import ./tabs {
  canvas, color_in_cave, contains, eel_in, is_paused, midges_in, open_paused, press_pixel,
  tangles_in, watched_in,
}
import ./visit { Visit }

with test_tabs

fn buttons_in(tab: BrowserTab) -> List<BoundingBox> { tab.bounding_boxes(css(".tools button")) }

// Taps one pixel twice, a second apart. It's this far from the left edge of a button.
fn tap_twice(tab: BrowserTab, button: BoundingBox, across: F64, is_finger: Bool) {
  for _ in 0..2 {
    press_pixel(tab, button.x + across, button.y + button.height / 2.0, is_finger: is_finger)
    wait(1s)
  }
}

fn tap_middle(tab: BrowserTab, box: BoundingBox) {
  press_pixel(tab, box.x + box.width / 2.0, box.y + box.height / 2.0, is_finger: true)
}

fn is_paused_as_it_opened(tab: BrowserTab) -> Bool {
  is_paused(tab) and midges_in(tab) == 50 and tangles_in(tab) == 0
}

test "a second tap on Watch at (148, 629) shows another larva, and sends no draft" {
  set_time_limit(10m)
  tab = open_paused(7, 375, 667, has_touch_screen: true)
  var seen = Set<Int>()
  for _ in 0..2 {
    press_pixel(tab, 148.0, 629.0, is_finger: true)
    wait(1s)
    expect is_paused_as_it_opened(tab)
    seen.add(watched_in(tab) else panic("no card is open"))
  }

  expect seen.size == 2
}

test "two taps at either edge of Watch only watch, and two on Zoom out only zoom out" {
  set_time_limit(20m)
  (width, height, is_finger) =
    each((375, 667, true), (320, 568, true), (390, 844, true), (667, 375, true), (1200, 720, false))
  tab = open_paused(7, width, height, has_touch_screen: is_finger)
  tab.set_frame_rate(15)

  // The chart's names are at the same heights in the widest view, whichever side of the cave it's
  // on.
  tab.press("c")
  wait(100ms)
  (buttons, widest) = (buttons_in(tab), tab.bounding_boxes(css(".names li")))
  window = BoundingBox { x: 0.0, y: 0.0, width: F64(width), height: F64(height) }
  for is_left in [true, false] {
    watch = tab.bounding_box("Watch a larva")
    tap_twice(tab, watch, if is_left { 2.0 } else { watch.width - 2.0 }, is_finger)
    wait(4s)
    expect watched_in(tab) is not none and is_paused_as_it_opened(tab)
    expect buttons_in(tab) == buttons and contains(window, tab.bounding_box(css(".tools")))

    zoom_out = tab.bounding_box("Zoom out")
    tap_twice(tab, zoom_out, if is_left { 2.0 } else { zoom_out.width - 2.0 }, is_finger)
    wait(1s)
    expect is_paused_as_it_opened(tab) and buttons_in(tab) == buttons
    expect tab.bounding_boxes(css(".names li")).map(name => name.y) == widest.map(name => name.y)
    tab.press("escape")
  }
}

test "the dimmed Zoom out keeps its taps, but a card that has closed leaves them to the cave" {
  set_time_limit(10m)
  tab = open_paused(7, 375, 667, has_touch_screen: true)
  tab.press("c")
  wait(100ms)
  (buttons, view) = (buttons_in(tab), eel_in(tab))
  expect tab.is_disabled("Zoom out")
  tap_middle(tab, tab.bounding_box("Zoom out"))
  wait(1s)
  expect buttons_in(tab) == buttons and eel_in(tab) == view and is_paused_as_it_opened(tab)

  tab.press("n")
  close = tab.bounding_box("Stop watching")
  tap_middle(tab, close)
  wait(1s)
  expect watched_in(tab) is none and is_paused_as_it_opened(tab)

  tap_middle(tab, close)
  expect not is_paused(tab) and midges_in(tab) == 74
}

// There's a window on each side of each width at which the styles change.
const windows = [
  (320, 568), (375, 667), (639, 320), (640, 360), (704, 480), (705, 480), (1184, 720), (1185, 720),
]

test "whatever the viewer does, and whatever the cave does, no button of the bar moves" {
  set_time_limit(20m)
  has_touch_screen = each(false, true)
  tab = open_paused(7, 375, 667, has_touch_screen: has_touch_screen)
  tab.set_frame_rate(15)
  places = windows.map(((width, height)) => {
    tab.resize(width, height)
    buttons_in(tab)
  })

  var keys = Action.all.map(action => "{action.key}") + ["+", "-", "left", "escape", "m", "m", "m"]
  var hand = random.new(if has_touch_screen { 1 } else { 2 })
  for k, (width, height) in windows {
    tab.resize(width, height)
    hand.shuffle(edit keys)
    for key in keys {
      tab.press(key)
      wait(70ms)
      expect buttons_in(tab) == places[k]
      if key == Action.explain.key { tab.press("escape") }
    }
  }

  // The figures beside the bar have grown longer meanwhile.
  expect midges_in(tab) >= 100 and tangles_in(tab) >= 100
  for k, (width, height) in windows {
    tab.resize(width, height)
    expect buttons_in(tab) == places[k]
  }
}

// ## What else the bar shows

test "Watch flies in to a larva, and Zoom out comes back" {
  set_time_limit(10m)
  visit = Visit.for_pictures(1)
  tab = visit.tab
  expect tab.is_disabled("Zoom out")
  tab.click("Watch a larva")
  wait(1520ms)
  visit.draw()
  star = visit.world.stars[visit.watched()]
  center = (star.at + vec2(0, 25)).max(vec2(220, 125)).min(vec2(1540, 875))
  expect color_in_cave(tab, vec2(880, 500) + (star.at - center) * 4).b > 220

  tab.click("Zoom out")
  wait(1520ms)
  visit.draw()
  expect color_in_cave(tab, star.at).b > 200 and color_in_cave(tab, vec2(1040, 690)).b > 140
  expect tab.is_disabled("Zoom out")

  tab.press("+")
  expect tab.is_enabled("Zoom out")
}

test "the controls fit a phone, even when it has zoomed in" {
  set_time_limit(10m)
  var visit = Visit.for_pictures(1)
  visit.resize(360, 700)
  tab = visit.tab
  tab.scroll_by(canvas, 0.0, -200.0)
  visit.draw()
  expect tab.is_enabled("Zoom out")
  for part in [".tools", ".figures", "h1"] {
    box = tab.bounding_box(css(part))
    expect box.x >= 0.0 and box.x + box.width <= 360.0 and box.y + box.height <= 700.0
  }
}
