import random { Rng }
import shading { vec2 }
import test_tabs { BrowserTab, css, wait }
import ./tabs { open_cave, tap_in_cave }

with test_tabs

const canvas = css("canvas")

// The hint names whichever of these the viewer hasn't done.
fn is_unstirred(tab: BrowserTab) -> Bool {
  wait(20ms)
  tab.texts(css(".hint span")) == ["Tap to release midges.", "Drag to send a draft."]
}

test "a right click is for the browser's menu, and releases no midges" {
  set_time_limit(10m)
  tab = open_cave()
  tab.right_click(canvas)
  expect is_unstirred(tab)
}

test "a second finger that only rests on the screen doesn't make the first one blow" {
  set_time_limit(10m)
  tab = open_cave(has_touch_screen: true)
  tab.finger_down(canvas, 100.0, 100.0, finger: 1)
  tab.finger_down(canvas, 700.0, 100.0, finger: 2)
  tab.finger_up(finger: 2)
  tab.finger_move(canvas, 115.0, 100.0, finger: 1)
  tab.finger_up(finger: 1)
  expect is_unstirred(tab)
}

// Two fingers land, wander or rest, and leave in either order. The last may slide as it goes.
fn fumble(tab: BrowserTab, edit dice: Rng) {
  for finger in 1..=2 {
    tab.finger_down(canvas, across(edit dice), down(edit dice), finger: finger)
  }

  for _ in 0..dice.below(3) {
    tab.finger_move(canvas, across(edit dice), down(edit dice), finger: dice.between(1, 2))
  }

  last = dice.between(1, 2)
  tab.finger_up(finger: 3 - last)
  if dice.chance(0.7) {
    tab.finger_move(canvas, across(edit dice), down(edit dice), finger: last)
  }

  tab.finger_up(finger: last)
}

fn drag_with_shift(tab: BrowserTab, edit dice: Rng) {
  tab.key_down("shift")
  tab.point_at(canvas, 10.0, 10.0)
  tab.pointer_down()
  tab.point_at(canvas, across(edit dice), down(edit dice))
  tab.key_up("shift")
  tab.point_at(canvas, across(edit dice), down(edit dice))
  tab.pointer_up()
}

fn across(edit dice: Rng) -> F64 { F64(dice.between(50, 830)) }

fn down(edit dice: Rng) -> F64 { F64(dice.between(50, 350)) }

test "only a tap or a drag of one pointer stirs the cave, whatever came before it" {
  set_time_limit(10m)
  tab = open_cave(has_touch_screen: true)
  tab.set_gpu_drawing(false)
  var dice = random.new(1)
  for _ in 0..60 {
    match dice.below(8) {
      0 => tab.right_click(canvas)
      1 => tab.point_at(canvas, across(edit dice), down(edit dice))
      2 => tab.scroll_by(canvas, 0.0, F64(dice.between(-100, 300)))
      3 => drag_with_shift(tab, edit dice)
      else => fumble(tab, edit dice)
    }

    expect is_unstirred(tab) and tab.count(css("aside")) == 0
  }

  tab.press("0")
  wait(2s)
  tab.finger_down(canvas, 100.0, 400.0)
  tab.finger_move(canvas, 200.0, 400.0)
  tab.finger_up()
  tap_in_cave(tab, vec2(880, 650))
  wait(20ms)
  expect tab.count(css(".hint")) == 0 and tab.count(css("aside")) == 0
}
