import test_tabs { BoundingBox, BrowserTab, css, wait }
import ./camera { Camera }
import ./tabs { eel_in, is_paused, midges_in, open_window, press_pixel, tangles_in, watched_in }
import ./visit { Visit }

with test_tabs

test "the keys still zoom after a button has been clicked" {
  set_time_limit(10m)
  tab = open_window(1, 880, 500)
  tab.click("Pause")
  tab.press("+")
  expect tab.is_enabled("Zoom out")
}

// The views that these keys go through, which end with the whole cave again.
fn tour(tab: BrowserTab) -> List<BoundingBox> {
  ["+", "+", "left", "up", "right", "down", "-", "-"].map(key => {
    tab.press(key)
    eel_in(tab)
  })
}

test "each key moves the view in the same way, whichever button has the focus" {
  set_time_limit(10m)
  visit = Visit(1, 880, 500)
  tab = visit.tab
  tab.press("c")
  visit.watch(0)
  views = tour(tab)
  for k in 1..views.size { expect views[k] != views[k - 1] }

  buttons =
    Action.all.filter(action => tab.is_visible(action.label)).map(action => "{action.label}")
  expect buttons.size == 8
  for button in buttons + ["Feed", "Stop watching"] {
    tab.focus(button)
    expect tour(tab) == views
  }
}

test "the cave stays paused while P is held" {
  set_time_limit(10m)
  tab = open_window(1, 880, 500)
  tab.key_down("p")
  tab.key_repeat("p")
  expect is_paused(tab)
}

// The guide is left out, since no key reaches the cave once it's open.
test "a shortcut that's held does nothing more than it did when it was pressed" {
  set_time_limit(10m)
  tab = open_window(1, 880, 500)
  for action in Action.all.filter(action => action != :explain) {
    tab.key_down(action.key)
    wait(20ms)

    // In a paused cave, nothing changes unless a key changes it.
    if action != :pause { tab.press("p") }
    pressed = tab.screen()
    tab.key_repeat(action.key)
    wait(20ms)
    expect tab.screen() == pressed
    tab.key_up(action.key)
    tab.press("p")
  }
}

// Brings a glowworm as near to the middle of the closest view as the keys can.
fn close_in_on(edit visit: Visit, id: Int) {
  visit.move_view([:closer, :closer, :closer])
  visit.steer(copy visit.world.stars[id].at, to: vec2(0.5, 0.5), slack: 0.1)
}

// The larvae that N goes through, until it comes round again.
fn round_of_larvae(tab: BrowserTab) -> List<Int> {
  var seen = List<Int>()
  loop {
    tab.press("n")
    wait(20ms)
    id = watched_in(tab) else return seen
    if seen.has(id) { return seen }
    seen.push(id)
  }
}

test "the keys alone can pick out a larva, and tangle its patch" {
  set_time_limit(10m)
  var visit = Visit(1, 880, 500)
  tab = copy visit.tab
  close_in_on(edit visit, 0)
  expect round_of_larvae(tab).has(0)

  tab.press("b")
  wait(1s)
  expect tangles_in(tab) > 0
}

test "the keys reach every part of the roof, and N goes through all that's in view from the left" {
  set_time_limit(10m)
  var visit = Visit(1, 880, 500)
  tab = copy visit.tab
  stars = copy visit.world.stars
  ids = List.filled_by(stars.size, id => id).sorted_by(id => stars[id].at.x)
  for way in [vec2(-1, 0), vec2(1, 0), vec2(0, 1), vec2(-1, -2), vec2(1, -2)] {
    farthest = ids.max_by(id => stars[id].at.dot(way)) else panic("there are no larvae")
    close_in_on(edit visit, farthest)
    in_view = ids.filter(id => {
      at = visit.lens.in_window(stars[id].at)
      0 <= at.x <= 1 and 0 <= at.y <= 1
    })

    expect in_view.has(farthest) and round_of_larvae(tab) == in_view
    for key in ["escape", "0"] { tab.press(key) }
    wait(3s)
    visit.lens = Camera()
  }
}

fn marked_sides(tab: BrowserTab) -> (Bool, Bool) {
  (tab.is_visible(css(".side-mark.left")), tab.is_visible(css(".side-mark.right")))
}

test "each side that has larvae beyond it is marked" {
  set_time_limit(10m)
  tab = open_window(7, 375, 667)
  expect marked_sides(tab) == (true, true)
  expect tab.bounding_box(css(".side-mark.left")).x < 5.0
  expect tab.bounding_box(css(".side-mark.right")).x > 350.0

  for _ in 0..12 { tab.press("left") }
  expect marked_sides(tab) == (false, true)
  for _ in 0..24 { tab.press("right") }
  expect marked_sides(tab) == (true, false)

  tab.resize(880, 500)
  wait(17ms)
  expect marked_sides(tab) == (false, false)

  // This hides only bare rock, since no larva is that near to a wall.
  tab.resize(870, 500)
  wait(17ms)
  expect marked_sides(tab) == (false, false)
  tab.press("+")
  expect marked_sides(tab) == (true, true)
}

test "a tap on a side's mark goes through to the cave" {
  set_time_limit(10m)
  tab = open_window(7, 375, 667, has_touch_screen: true)
  for side in [".side-mark.left", ".side-mark.right"] {
    (mark, before) = (tab.bounding_box(css(side)), midges_in(tab))
    press_pixel(tab, mark.x + mark.width / 2.0, mark.y + mark.height / 2.0, is_finger: true)
    wait(17ms)
    expect midges_in(tab) > before + 15
  }
}

test "B and D share one turn of the wind, so a puff goes right and then a draft goes left" {
  set_time_limit(10m)
  var visit = Visit(7, 880, 500)
  for key in ["b", "d"] { visit.tab.press(key) }
  visit.world.puff(vec2(780, 500), vec2(400, 0))
  visit.world.send_draft(false)
  visit.pass(6s)
  expect (tangles_in(visit.tab), midges_in(visit.tab)) == (427, 64)
  expect (visit.world.tangles.knots.size, visit.world.swarm.midges.size) == (427, 64)
}
