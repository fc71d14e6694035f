// The picture shows things where the world has them. These read pixels from the software GPU.
import shading { Vec2, vec2 }
import test_tabs { BrowserTab, TestColor, wait }
import ./caves { plain_to_see }
import ./stars { Star }
import ./tabs { canvas, color_in_cave, is_amber_near, press_down }
import ./thread { Curve }
import ./visit { Visit }
import ./world { World }

with test_tabs

// ## Probes

// A larva whose lines hang well clear of anyone else's.
fn loner_in(world: World) -> Int {
  world.stars.find_where(star => {
    star.scale > 1.2
      and star.glow > 3
      and world.stars.count(other => (other.at - star.at).length() < 70) == 1
  }) else panic("every larva has a neighbor")
}

// The average blue down the lower half of a curve, after it's been moved by `shift`.
fn blue_along(tab: BrowserTab, curve: Curve, shift: Vec2) -> Int {
  [4, 5, 6, 7].sum(joint => Int(color_in_cave(tab, curve.joint(joint) + shift).b)) / 4
}

// The colors at 12 by 12 places, which are spread over a box.
fn colors_around(tab: BrowserTab, center: Vec2, size: Vec2) -> List<TestColor> {
  List.filled_by(
    144,
    k => color_in_cave(tab, center + (vec2(F32(k % 12), F32(k / 12)) / 11 - 0.5) * size),
  )
}

fn is_lilac(color: TestColor) -> Bool { color.b > color.r > color.g and color.r > 60 }

// How many pixels are lilac in six whole rows of a box, which no thread can hang between.
fn lilac_in(tab: BrowserTab, center: Vec2) -> Int {
  List
    .filled_by(600, k => center + vec2(F32(k % 100) * 2 - 100, F32(k / 100) * 22 - 55))
    .count(at => is_lilac(color_in_cave(tab, at)))
}

// Lamps are blue, and midges are amber.
fn is_pale(color: TestColor) -> Bool { color.r > 130 and color.r <= color.b < color.r + 50 }

fn color_by(tab: BrowserTab, star: Star, across: F32, down: F32) -> TestColor {
  color_in_cave(tab, star.at + vec2(across, down) * star.scale)
}

// Ends the pause, and drags to the right, by 25 pixels in each stride.
fn drag_from(tab: BrowserTab, x: F64, y: F64, strides: Int) {
  tab.press("p")
  press_down(tab, x, y)
  for k in 1..=strides {
    wait(50ms)
    tab.point_at(canvas, x + F64(k) * 25.0, y)
  }

  tab.pointer_up()
}

// ## The cave as it opens

test "each larva's lamp shines blue where it clings, on dark rock" {
  set_time_limit(10m)
  visit = Visit.for_pictures(1)
  visit.draw()
  tab = visit.tab
  for star in visit.world.stars[..12] {
    color = color_in_cave(tab, star.at)
    expect color.b > 220 and color.b > color.r
  }

  wall = color_in_cave(tab, vec2(60, 690))
  expect 5 < wall.b < 70
  expect color_in_cave(tab, vec2(1040, 690)).b > wall.b + 50
}

test "a larva's line hangs below it, and ends where its beads do" {
  set_time_limit(10m)
  visit = Visit.for_pictures(1)
  visit.draw()
  (tab, world) = (visit.tab, visit.world)
  line = world.silk.threads[loner_in(world) * 3].now
  lit = blue_along(tab, line, Vec2.zero())
  expect lit > blue_along(tab, line, vec2(4, 0)) + 20
  expect lit > blue_along(tab, line, vec2(-4, 0)) + 20
  expect lit > blue_along(tab, line, (line.tip - line.anchor) * 0.7) + 20
}

test "midges show as amber sparks, where the world has them" {
  set_time_limit(10m)
  visit = Visit.for_pictures(1)
  visit.draw()
  (tab, world) = (visit.tab, visit.world)
  for flier in world.swarm.midges[..6] {
    expect is_amber_near(tab, flier.at) and not is_amber_near(tab, flier.at + vec2(20, 0))
  }
}

test "the river mirrors the brightest lamps, each below its own" {
  set_time_limit(10m)
  visit = Visit.for_pictures(1)
  visit.draw()
  tab = visit.tab
  lamps = visit.world.stars.filter(star => 350 < star.at.x < 1450).sorted_by(star => -star.glow)
  images = lamps[..16].map(star => vec2(star.at.x, 720 + (720 - star.at.y) / 2.7))
  on_images = images.sum(at => Int(color_in_cave(tab, at).b)) / 16
  beside_them = images.sum(at => Int(color_in_cave(tab, at + vec2(12, 0)).b)) / 16
  expect on_images > 130 and on_images > beside_them + 35
}

// ## What the viewer stirs up

test "a tap on the river scatters a handful of midges, and sends a ring across the water" {
  set_time_limit(10m)
  var visit = Visit.for_pictures(1)
  visit.draw()
  (tab, at) = (copy visit.tab, vec2(1000, 800))
  visit.tap(500.0, 400.0)
  visit.pass(135ms)
  tab.press("p")

  // The canvas still has the picture from before the tap.
  released = visit.world.swarm.midges.filter(flier => 50 <= flier.id < 74)
  expect released.count(flier => is_amber_near(tab, flier.at)) < 3
  visit.draw()
  expect released.count(flier => is_amber_near(tab, flier.at)) == 24

  calm = colors_around(tab, at + vec2(48, 0), vec2(16, 4)).count(color => color.b > 110)
  visit.play(1135ms)
  visit.draw()
  expect colors_around(tab, at + vec2(48, 0), vec2(16, 4)).count(color => color.b > 110) > calm + 15
}

test "a drag tangles the threads that it passes, which turn lilac, and leaves the rest alone" {
  set_time_limit(10m)
  visit = Visit.for_pictures(1)
  visit.draw()
  tab = visit.tab
  (dragged, spared) = (vec2(760, 170), vec2(1400, 330))
  expect lilac_in(tab, dragged) < 2

  drag_from(tab, 250.0, 85.0, 8)
  wait(1520ms)
  visit.draw()
  expect lilac_in(tab, dragged) > 8
  expect lilac_in(tab, spared) < 2
}

test "a drag through empty air shows as streaks of spray" {
  set_time_limit(10m)
  visit = Visit.for_pictures(1)
  visit.draw()
  tab = visit.tab
  (center, size) = (vec2(400, 620), vec2(110, 110))
  before = colors_around(tab, center, size).count(color => color.g > 55)

  drag_from(tab, 75.0, 310.0, 5)
  wait(120ms)
  visit.draw()
  expect colors_around(tab, center, size).count(color => color.g > 55) > before + 3
}

test "silk that's cut from a tangle is seen falling to the river" {
  set_time_limit(10m)
  var visit = Visit.for_pictures(1)
  visit.send_first_draft()
  visit.skip(18)
  visit.draw()
  (tab, world) = (visit.tab, visit.world)
  falling = world.scraps.filter(scrap => 560 < scrap.curve.tip.y < 700 and scrap.length > 10)
  expect falling.size > 3
  lit = falling.sum(scrap => Int(color_in_cave(tab, scrap.curve.point(0.8)).r))
  beside = falling.sum(scrap => Int(color_in_cave(tab, scrap.curve.point(0.8) + vec2(0, -40)).r))
  expect lit > beside + falling.size * 25
}

// ## Later in life

test "a dark larva shows a body but no lamp, and a catch flares on its line" {
  set_time_limit(20m)
  var visit = Visit.for_pictures(1)
  visit.skip(132)
  visit.draw()
  (tab, world) = (visit.tab, visit.world)
  dark = world.stars.filter(
    star => star.stage == :larva
      and star.glow < 0.01
      and world.stars.all(other => other.glow < 0.01 or (other.at - star.at).length() > 25)
  )
  expect dark.size > 2
  for star in dark { expect color_in_cave(tab, star.at).b < 150 }

  // Its body is still there, paler than the rock.
  body = dark.max_by(star => star.scale) else panic("none is dark")
  middle = body.at + body.heading * (body.scale * 2.5)
  expect color_in_cave(tab, middle).r > color_in_cave(tab, middle - vec2(0, 7)).r + 15

  fresh = world.swarm.morsels.filter(morsel => morsel.age < 0.5)
  expect fresh.size > 2
  for morsel in fresh {
    expect color_in_cave(tab, world.silk.thread(morsel.line).now.point(morsel.stuck_at)).r > 170
  }
}

test "pupae are drawn as cases, adults as pale gnats and eggs as pearls, even in the widest view" {
  set_time_limit(20m)
  var visit = Visit.for_pictures(1)
  visit.feast()
  visit.skip(42)
  visit.draw()
  (tab, world) = (visit.tab, visit.world)
  for id in plain_to_see(world, :pupa) {
    pupa = world.stars[id]
    expect color_by(tab, pupa, 0, 0).b > 220
    expect color_by(tab, pupa, 0, 6).r > color_by(tab, pupa, 8, 6).r + 35
  }

  // Its wings reach much farther than a midge's.
  for id in plain_to_see(world, :adult) {
    adult = world.stars[id]
    expect is_pale(color_by(tab, adult, 0, 0))
    for side in [-5, 5] {
      expect [-4, -3, -2].any(down => is_pale(color_by(tab, adult, F32(side), F32(down))))
    }
  }

  for id in plain_to_see(world, :egg) {
    egg = world.stars[id]
    expect is_pale(color_by(tab, egg, 0, 0)) and color_by(tab, egg, 8, 6).r < 50
  }
}
