import test_tabs { BrowserTab, css, wait }
import ./tabs { is_paused, midges_in, open_window, press_pixel }

with test_tabs

fn says_air_is_full(tab: BrowserTab) -> Bool {
  is_shown = tab.is_visible("The air is full of midges.")
  expect tab.count(css(".notice[role=status] span")) == if is_shown { 1 } else { 0 }
  is_shown
}

// Taps low on the river, from where no midge reaches a line for some seconds.
fn tap_river(tab: BrowserTab) { press_pixel(tab, 60.0, 360.0) }

// A cave with exactly this many midges flying.
fn cave_with(midges: Int) -> BrowserTab {
  tab = open_window(7, 667, 375)
  for _ in 0..(midges - 50) / 24 { tap_river(tab) }
  for _ in 0..300 {
    wait(16ms)
    if midges_in(tab) == midges { return tab }
  }

  panic("the river never brought it to {midges}")
}

test "a release that the cap cuts short is announced, until two seconds after the last" {
  set_time_limit(10m)
  tab = cave_with(690)
  expect not says_air_is_full(tab)
  tap_river(tab)
  wait(17ms)
  expect midges_in(tab) == 700 and says_air_is_full(tab)

  // The two seconds are the viewer's, and an open card doesn't hide it.
  wait(1s)
  for key in ["m", "p", "n"] { tab.press(key) }
  wait(1900ms)
  expect says_air_is_full(tab)
  expect not tab.bounding_box(css("aside")).overlaps(tab.bounding_box(css(".notice")))
  wait(200ms)
  expect not says_air_is_full(tab)
}

test "a handful that just fits isn't announced, and nor is the river's midge that finds no room" {
  set_time_limit(10m)
  tab = cave_with(676)
  tap_river(tab)
  wait(17ms)
  expect midges_in(tab) == 700
  for _ in 0..4 {
    expect not says_air_is_full(tab)
    wait(250ms)
  }

  expect midges_in(tab) == 700
  tap_river(tab)
  wait(17ms)
  expect says_air_is_full(tab)
}

test "Feed adds the 700th midge and says nothing, but then says that the air is full" {
  set_time_limit(10m)
  tab = cave_with(699)
  for key in ["p", "n"] { tab.press(key) }
  expect midges_in(tab) == 699
  tab.click("Feed")
  wait(17ms)
  expect midges_in(tab) == 700 and not says_air_is_full(tab)

  tab.press("p")
  tab.click("Feed")
  wait(17ms)
  expect midges_in(tab) == 700 and says_air_is_full(tab) and not is_paused(tab)
}
