// Which glowworm a hold picks, and when. pointer.tests has the rule that a press does one thing.
import random { Rng }
import shading { Vec2, vec2 }
import test_tabs { css, wait }
import ./camera { Camera }
import ./caves { run }
import ./glowworm { Glowworm }
import ./tabs {
  canvas, hints, hints_in, is_paused, let_go, midges_in, open_paused, press_down, press_pixel,
  sideways_phone, watched_in,
}
import ./visit { ViewKey, Visit }
import ./world { World }

with test_tabs

test "a hold watches a lamp before the lift, releases nothing and leaves the cave paused" {
  set_time_limit(10m)
  is_finger = each(false, true)
  tab = sideways_phone()
  tab.click("Pause")
  press_down(tab, 94.0, 174.0, is_finger: is_finger)
  wait(520ms)
  expect watched_in(tab) == 273

  let_go(tab, is_finger: is_finger)
  wait(35ms)
  expect watched_in(tab) == 273 and midges_in(tab) == 50 and is_paused(tab)

  tab.press("escape")
  expect hints_in(tab) == hints[..2]
}

test "a hold takes half a second at any pace, and a finger may tremble" {
  set_time_limit(10m)
  tab = sideways_phone()
  for key in ["p", "p", "h"] {
    tab.press(key)
    tab.finger_down(canvas, 94.0, 174.0)
    wait(240ms)
    tab.finger_move(canvas, 95.0, 175.0)
    wait(240ms)
    expect watched_in(tab) is none
    wait(40ms)
    expect watched_in(tab) is not none
    tab.finger_up()
    tab.press("escape")
  }
}

test "a hold finds the nearest lamp within 20 pixels, lit or dark, however close the view is" {
  set_time_limit(10m)
  var visit = Visit(1, 880, 500)
  visit.skip(108)
  visit.set_frame_rate(50)
  (tab, world) = (visit.tab, visit.world)
  dark = world.colony.worms.find_where(worm => worm.stage() == :larva and worm.body.lamp == 0)
    else panic("none is dark")
  visit.watch(dark)

  // Nothing else is near the places that are just below the lowest lamp in the middle of the cave.
  lowest = world.stars.filter(star => (star.at.x - 880).abs() < 200).max_by(star => star.at.y)
    else panic("the middle is bare")
  for zoom in [1.0, 2.0] {
    lamp = vec2(440, 250) + (lowest.at - vec2(880, 500)) * F32(zoom / 2.0)
    for (below, is_found) in [(21.0, false), (19.0, true)] {
      tab.press("escape")
      press_down(tab, F64(lamp.x), F64(lamp.y) + below)
      wait(520ms)
      expect watched_in(tab).map(id => world.stars[id].at)
        == if is_found { lowest.at } else { none }

      // It slips as it lifts, so that no midges end the pause.
      tab.point_at(canvas, F64(lamp.x) + 15.0, F64(lamp.y) + below)
      tab.pointer_up()
    }

    tab.press("+")
  }
}

test "a hold that's far from any lamp releases one handful, at the lift" {
  set_time_limit(10m)
  tab = sideways_phone()
  tab.click("Pause")
  press_down(tab, 120.0, 290.0)
  wait(1s)
  expect midges_in(tab) == 50 and is_paused(tab)

  tab.pointer_up()
  wait(17ms)
  expect 74 <= midges_in(tab) <= 75 and watched_in(tab) is none
}

// ## When things move under it

test "a hold on larva 2 in the closest view opens its card, though it creeps away" {
  set_time_limit(10m)
  tab = open_paused(7, 1760, 1000)

  // A test's wheel can only zoom about the middle, so this pinches about the lamp.
  tab.finger_down(canvas, 329.0, 380.0, finger: 1)
  tab.finger_down(canvas, 379.0, 380.0, finger: 2)
  tab.finger_move(canvas, 679.0, 380.0, finger: 2)
  for finger in [2, 1] { tab.finger_up(finger: finger) }
  tab.press("p")
  press_pixel(tab, 329.0, 380.0, time: 600ms)
  expect tab.texts(css("aside h2")) == ["Larva 2"]
  tab.press("escape")
  wait(17ms)
  expect hints_in(tab) == hints[..2]
}

test "with Hurry, a hold opens the card of the larva that it began on, and not a neighbor's" {
  set_time_limit(10m)
  (x, y, title) = each((296.0, 426.0, "Larva 39"), (1549.0, 445.0, "Larva 11"))
  tab = open_paused(7, 1760, 1000)
  tab.press("h")
  press_pixel(tab, x, y, time: 600ms)
  expect tab.texts(css("aside h2")) == [title]
}

test "a hold that begins on an adult watches it, though it flies on" {
  set_time_limit(20m)
  var visit = Visit(1, 880, 500)
  visit.feast()
  visit.skip(30)
  world = visit.world

  // By the end of the hold it's out of reach of the pointer, which is 40 in this window.
  var later = copy world
  run(edit later, 3s)
  id = world.seen.first_where(id => {
    (star, flown) = (world.stars[id], later.stars[id])
    star.stage == :adult and flown.stage == :adult and (flown.at - star.at).length() > 45
  }) else panic("no adult suits")

  visit.tab.press("h")
  visit.watch(id)
}

// ## Against a plain model

const window = vec2(880, 500)

type Target = creeping_larva | any_larva | pupa | adult | egg | dying_adult | bare_rock

fn Target.suits(self, worm: Glowworm) -> Bool {
  match self {
    :creeping_larva => worm.stage() == :larva and worm.mood() == :creeping
    :any_larva | :bare_rock => worm.stage() == :larva
    :pupa => worm.stage() == :pupa
    :adult => worm.stage() == :adult
    :egg => worm.stage() == :egg
    :dying_adult => worm.life is :adult(8 | 9, _)
  }
}

fn pixel_of(id: Int, world: World, lens: Camera) -> Vec2 {
  lens.in_window(world.stars[id].at) * window
}

fn nearest_living(pixel: Vec2, world: World, lens: Camera) -> Int? {
  world.colony.living.keys()
    .map(id => (Int(id), (pixel_of(id, world, lens) - pixel).length()))
    .filter(((_, distance)) => distance <= 20)
    .min_by(((_, distance)) => distance)
    .map(((id, _)) => id)
}

// A whole pixel that's next to such a glowworm, or for bare rock, to where a larva will be once the
// view has become `later`.
fn aim_at(target: Target, world: World, lens: Camera, later: Camera, edit hand: Rng) -> Vec2? {
  pixels = world.colony.living.keys()
    .filter(id => target.suits(world.colony.worms[id]))
    .map(
      id => pixel_of(id, world, if target == :bare_rock { later } else { lens }).map(shading.floor)
    )
    .filter(at => 0 < at.x < 860 and 0 < at.y < 400)
    .filter(at => target != :bare_rock or nearest_living(at, world, lens) is none)
  if pixels.is_empty() { none } else { pixels[hand.below(pixels.size)] }
}

test "a hold watches what was nearest as it began, or failing that, what's nearest as it ends" {
  set_time_limit(20m)
  var visit = Visit(1, 880, 500), hand = random.new(1)
  visit.feast()
  visit.skip(30)
  visit.set_frame_rate(30)
  tab = copy visit.tab

  // The view never moves down, where there's nothing to hold.
  keys = ViewKey.all.filter(key => key != :down)
  var tried = Set<Target>(), moved_off = 0, died = 0, came_near = 0
  for round in 0..42 {
    before: List<ViewKey> = if hand.chance(0.5) { [:closer, :up, :up, :up] } else { [] }
    during = List.filled_by(hand.below(3), _ => keys[hand.below(keys.size)])
    (lens, later) = (visit.lens_after(before), visit.lens_after(before + during))
    target = Target.all[round % Target.all.size]
    pixel = aim_at(target, visit.world, lens, later, edit hand) else continue
    first = nearest_living(pixel, visit.world, lens)
    visit.move_view(before)
    press_down(tab, F64(pixel.x), F64(pixel.y))

    // The cave is paused again just before the hold ends, so that its twin can be exact.
    visit.play(400ms, is_hurried: target == :dying_adult or hand.chance(0.3))
    visit.move_view(during)

    wait(200ms)
    expect midges_in(tab) == visit.world.swarm.midges.size
    last = nearest_living(pixel, visit.world, later)
    if first is some(id) and visit.world.colony.living.has(id) {
      expect watched_in(tab) == id
      if last != id { moved_off += 1 }
    } else {
      expect watched_in(tab) == last
      if first is not none { died += 1 } else if last is not none { came_near += 1 }
    }

    // It slips as it lifts, so that no midges end the pause.
    tab.point_at(canvas, F64(pixel.x) + 15.0, F64(pixel.y))
    tab.pointer_up()
    tab.press("escape")
    visit.move_view([:wider, :wider, :wider])
    tried.add(target)
  }

  expect tried.size == Target.all.size and moved_off >= 10 and died > 0 and came_near > 0
}
