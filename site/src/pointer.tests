// Taps, drags and pinches, and that a press does just one thing. hold.tests has the hold itself.
import random { Rng }
import test_tabs { BrowserTab, css, wait }
import ./caves { run }
import ./tabs {
  canvas, color_in_cave, eel_in, hints, hints_in, is_paused, let_go, midges_in, open_paused,
  open_window, press_down, press_pixel, sideways_phone, watched_in,
}
import ./visit { Visit }

with test_tabs

// The hint names whatever the viewer hasn't tried.
fn has_tried_nothing(tab: BrowserTab) -> Bool {
  wait(20ms)
  hints_in(tab) == hints
}

test "a right click is for the browser's menu, and releases no midges" {
  set_time_limit(10m)
  tab = open_window(1, 880, 500)
  tab.right_click(canvas)
  expect has_tried_nothing(tab)
}

test "a second finger that only rests on the screen doesn't make the first one blow" {
  set_time_limit(10m)
  tab = open_window(1, 880, 500, has_touch_screen: true)
  tab.finger_down(canvas, 100.0, 100.0, finger: 1)
  tab.finger_down(canvas, 700.0, 100.0, finger: 2)
  tab.finger_up(finger: 2)
  tab.finger_move(canvas, 115.0, 100.0, finger: 1)
  tab.finger_up(finger: 1)
  expect has_tried_nothing(tab)
}

// Two fingers land, wander or rest, and leave in either order. The last may slide as it goes.
fn fumble(tab: BrowserTab, edit dice: Rng) {
  for finger in 1..=2 {
    tab.finger_down(canvas, across(edit dice), down(edit dice), finger: finger)
  }

  for _ in 0..dice.below(3) {
    tab.finger_move(canvas, across(edit dice), down(edit dice), finger: dice.between(1, 2))
  }

  last = dice.between(1, 2)
  tab.finger_up(finger: 3 - last)
  if dice.chance(0.7) {
    tab.finger_move(canvas, across(edit dice), down(edit dice), finger: last)
  }

  tab.finger_up(finger: last)
}

fn drag_with_shift(tab: BrowserTab, edit dice: Rng) {
  tab.key_down("shift")
  press_down(tab, 10.0, 10.0)
  tab.point_at(canvas, across(edit dice), down(edit dice))
  tab.key_up("shift")
  tab.point_at(canvas, across(edit dice), down(edit dice))
  tab.pointer_up()
}

fn across(edit dice: Rng) -> F64 { F64(dice.between(50, 830)) }

fn down(edit dice: Rng) -> F64 { F64(dice.between(50, 350)) }

test "only a tap or a drag of one pointer stirs the cave, whatever came before it" {
  set_time_limit(10m)
  tab = open_window(1, 880, 500, has_touch_screen: true)
  var dice = random.new(1)
  for _ in 0..60 {
    match dice.below(8) {
      0 => tab.right_click(canvas)
      1 => tab.point_at(canvas, across(edit dice), down(edit dice))
      2 => tab.scroll_by(canvas, 0.0, F64(dice.between(-100, 300)))
      3 => drag_with_shift(tab, edit dice)
      else => fumble(tab, edit dice)
    }

    expect has_tried_nothing(tab) and tab.count(css("aside")) == 0
  }

  tab.press("0")
  wait(2s)
  tab.finger_down(canvas, 100.0, 400.0)
  tab.finger_move(canvas, 200.0, 400.0)
  tab.finger_up()
  press_pixel(tab, 440.0, 325.0)
  wait(20ms)
  expect hints_in(tab) == hints[2..] and tab.count(css("aside")) == 0
}

test "a tap releases midges even right on a lamp, and opens no card then or later" {
  set_time_limit(10m)
  var visit = Visit(7, 667, 375, has_touch_screen: true)
  visit.tap(94.0, 174.0, time: 480ms)
  visit.pass(17ms)

  // A few of the handful are caught at once.
  expect midges_in(visit.tab) == visit.world.swarm.midges.size > 70 and not is_paused(visit.tab)

  wait(600ms)
  expect watched_in(visit.tab) is none
}

test "a card that opens under a held finger isn't pressed by the lift, but is by the next tap" {
  set_time_limit(10m)
  time = each(600ms, 1500ms)
  (x, y, button) = each((277.0, 290.0, "Feed"), (322.0, 289.0, "Stop watching"))
  var visit = Visit(9, 375, 667, has_touch_screen: true)
  tab = copy visit.tab
  if button == "Feed" { tab.press("right") }
  press_pixel(tab, x, y, is_finger: true, time: time)
  wait(35ms)
  expect tab.texts(css("aside h2")) == ["Larva 264"] and is_paused(tab) and midges_in(tab) == 50

  tab.tap(button)
  if button == "Feed" {
    visit.pass(17ms)
    expect midges_in(tab) == visit.world.swarm.midges.size + 1 and not is_paused(tab)
  } else {
    wait(17ms)
    expect watched_in(tab) is none and is_paused(tab)
  }
}

test "a drag from a lamp that comes to rest is only a draft" {
  set_time_limit(10m)
  tab = sideways_phone()
  press_down(tab, 94.0, 174.0)
  tab.point_at(canvas, 194.0, 174.0)
  wait(1s)
  tab.pointer_up()
  wait(35ms)
  expect hints_in(tab) == [hints[0], hints[2]] and watched_in(tab) is none
}

test "a touch that the browser takes away is neither a hold nor a tap" {
  set_time_limit(10m)
  tab = sideways_phone()
  tab.finger_down(canvas, 94.0, 174.0)
  tab.cancel_touch()
  wait(600ms)
  expect has_tried_nothing(tab)
}

type Step = rest | drag | pinch

// What the page shows has been done since it was last paused with this many midges. This puts it
// back as it was, with the whole cave in view and no card.
fn undo_deeds(tab: BrowserTab, midges: Int) -> List<Deed> {
  wait(20ms)
  var deeds = List<Deed>()
  if not is_paused(tab) {
    deeds.push(if midges_in(tab) > midges + 12 { :release } else { :blow })
    tab.press("p")
  }

  if watched_in(tab) is not none {
    deeds.push(:watch)
    tab.press("escape")
  }

  if tab.is_enabled("Zoom out") {
    deeds.push(:move_view)
    for _ in 0..3 { tab.press("-") }
  }

  deeds
}

test "one press does one thing, which is the first that it sets out to do" {
  set_time_limit(20m)
  (y, is_on_lamp) = each((174.0, true), (290.0, false))
  tab = sideways_phone()
  tab.press("p")
  for steps in Step.all.flat_map(first => Step.all.map(second => [first, second])) {
    var x = 94.0, deeds = List<Deed>()
    tab.finger_down(canvas, x, y)
    for step in steps {
      midges = midges_in(tab)
      match step {
        :rest => wait(520ms)
        :drag => {
          x += 50.0
          tab.finger_move(canvas, x, y)
        }
        :pinch => {
          tab.finger_down(canvas, 450.0, 100.0, finger: 2)
          tab.finger_move(canvas, 600.0, 100.0, finger: 2)
          tab.finger_up(finger: 2)
        }
      }

      deeds += undo_deeds(tab, midges)
    }

    before_lift = midges_in(tab)
    tab.finger_up()
    deeds += undo_deeds(tab, before_lift)
    wanted: Deed = match steps.first_where(step => step != :rest or is_on_lamp) {
      some(:rest) => :watch
      some(:drag) => :blow
      some(:pinch) => :move_view
      none => :release
    }

    expect not deeds.is_empty() and deeds.filter(done => done != wanted) == []
  }
}

// A button takes the focus when it's pressed, whatever else it does.
fn is_any_button_pressed(tab: BrowserTab) -> Bool { tab.count(css("button:focus")) > 0 }

test "a press that begins on the cave presses no button that appears under it, however long it is" {
  set_time_limit(20m)
  is_finger = each(true, false)
  var visit = Visit(9, 375, 667, has_touch_screen: is_finger)
  visit.set_frame_rate(20)
  tab = copy visit.tab
  tab.press("n")
  for button in tab.bounding_boxes(css("aside button")) {
    (x, y) = ((button.x + button.width / 2.0).floor(), (button.y + button.height / 2.0).floor())
    for time in [50ms, 450ms, 550ms, 1500ms] {
      tab.press("escape")
      press_down(tab, x, y, is_finger: is_finger)
      tab.press("n")
      wait(time)
      expect tab.bounding_boxes(css("aside button")).has(button)
      let_go(tab, is_finger: is_finger)
      wait(50ms)
      expect watched_in(tab) is not none and not is_any_button_pressed(tab)

      // It has either watched a larva, or released one handful and nothing more.
      expect time >= 500ms or not is_paused(tab)
      if not is_paused(tab) {
        tab.press("p")
        visit.world.release_midges(visit.place_at(x, y))
        run(edit visit.world, 50ms)
      }

      expect midges_in(tab) == visit.world.swarm.midges.size
    }
  }

  tab.click("Feed")
  expect is_any_button_pressed(tab)
}

test "a press that begins on the cave presses no button that it slides onto" {
  set_time_limit(10m)
  is_finger = each(true, false)
  tab = open_paused(9, 375, 667, has_touch_screen: is_finger)
  tab.press("n")
  for button in tab.bounding_boxes(css("button")) {
    (x, y) = (button.x + button.width / 2.0, button.y + button.height / 2.0)
    if is_finger {
      tab.finger_down(canvas, x, 550.0)
      tab.finger_move(canvas, x, y)
      tab.finger_up()
    } else {
      press_down(tab, x, 550.0)
      tab.point_at(canvas, x, y)
      tab.pointer_up()
    }

    expect watched_in(tab) is not none and not is_any_button_pressed(tab)
  }
}

test "a drag that has blown doesn't go on to move the view when Shift goes down" {
  set_time_limit(10m)
  tab = open_window(1, 880, 500)
  for key in ["c", "+"] { tab.press(key) }
  press_down(tab, 300.0, 200.0)
  tab.point_at(canvas, 400.0, 200.0)
  wait(20ms)
  tab.press("p")
  before = eel_in(tab)
  tab.key_down("shift")
  tab.point_at(canvas, 500.0, 200.0)
  tab.pointer_up()
  expect eel_in(tab) == before and hints_in(tab) == [hints[0], hints[2]]

  tab.pointer_down()
  tab.point_at(canvas, 400.0, 200.0)
  expect eel_in(tab) != before and is_paused(tab)
}

test "a pinch magnifies the cave, and neither blows nor releases anything" {
  set_time_limit(10m)
  visit = Visit.for_pictures(1, has_touch_screen: true)
  tab = visit.tab
  tab.finger_down(canvas, 400.0, 100.0, finger: 1)
  tab.finger_down(canvas, 450.0, 100.0, finger: 2)
  tab.finger_move(canvas, 550.0, 100.0, finger: 2)
  tab.finger_up(finger: 2)
  tab.finger_up(finger: 1)
  visit.draw()

  // The first finger stayed on (800, 200), and the fingers ended three times as far apart.
  held = vec2(800, 200)
  near = visit.world.stars.filter(star => (star.at - held).length() < 60)
  expect near.size > 5
  for star in near {
    expect color_in_cave(tab, held + (star.at - held) * 3).b > 220
  }

  expect hints_in(tab) == hints and midges_in(tab) == 50
}
