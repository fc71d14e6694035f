import test_tabs { BoundingBox, BrowserTab, wait }
import ./tabs { eel_in, open_cave, tap_in_cave, twin }

with test_tabs

test "the keys still zoom after a button has been clicked" {
  set_time_limit(10m)
  tab = open_cave()
  tab.click("Pause")
  tab.press("+")
  expect tab.is_visible("Zoom out")
}

// The views that these keys go through, which end with the whole cave again.
fn tour(tab: BrowserTab) -> List<BoundingBox> {
  ["+", "+", "left", "up", "right", "down", "-", "-"].map(key => {
    tab.press(key)
    eel_in(tab)
  })
}

test "each key moves the view in the same way, whichever button has the focus" {
  set_time_limit(10m)
  tab = open_cave()
  tab.set_gpu_drawing(false)
  for key in ["p", "c"] { tab.press(key) }
  tap_in_cave(tab, twin().stars[0].at)
  wait(35ms)
  views = tour(tab)
  for k in 1..views.size { expect views[k] != views[k - 1] }

  buttons = Action.all.filter(action => action != :pull_back).map(action => "{action.label}")
  for button in buttons + ["Stop watching"] {
    tab.focus(button)
    expect tour(tab) == views
  }
}

test "the cave stays paused while P is held" {
  set_time_limit(10m)
  tab = open_cave()
  tab.key_down("p")
  tab.key_repeat("p")
  expect tab.attribute("Pause", "aria-pressed") == "true"
}

// The guide is left out, since no key reaches the cave once it's open.
test "a shortcut that's held does nothing more than it did when it was pressed" {
  set_time_limit(10m)
  tab = open_cave()
  tab.set_gpu_drawing(false)
  for action in Action.all.filter(action => action != :explain) {
    tab.key_down(action.key)
    wait(20ms)

    // In a paused cave, nothing changes unless a key changes it.
    if action != :pause { tab.press("p") }
    pressed = tab.screen()
    tab.key_repeat(action.key)
    wait(20ms)
    expect tab.screen() == pressed
    tab.key_up(action.key)
    tab.press("p")
  }
}
