import shading { Vec2, vec2 }
import test_tabs { BrowserTab, TestColor, css, open_blank_tab, open_tab, wait }
import ./thread

with test_tabs

// The window has the cave's own shape, so all of the cave shows.
const pixels_per_unit = 0.5

fn open_cave() -> BrowserTab {
  tab = open_blank_tab()
  tab.add_gpu()
  tab.resize(880, 500)
  tab.visit("/?cave=1")
  wait(50ms)
  tab
}

fn color_in_cave(tab: BrowserTab, at: Vec2) -> TestColor {
  tab.color_at(css("canvas"), F64(at.x) * pixels_per_unit, F64(at.y) * pixels_per_unit)
}

test "each larva's lamp shines blue where it clings, on dark rock" {
  set_time_limit(120s)
  tab = open_cave()
  stars = World(1).stars
  for star in stars[..12] {
    color = color_in_cave(tab, star.at)
    expect color.b > 220 and color.b > color.r
  }

  wall = color_in_cave(tab, vec2(60, 690))
  expect 5 < wall.b < 70
  expect color_in_cave(tab, vec2(1040, 690)).b > wall.b + 50
}

// A larva whose lines hang well clear of anyone else's.
fn loner_in(world: World) -> Int {
  world.stars.find_where(star => {
    star.scale > 1.2
      and star.glow > 3
      and world.stars.count(other => (other.at - star.at).length() < 70) == 1
  }) else panic("every larva has a neighbor")
}

// The average blue down the lower half of a curve, after it's been moved by `shift`.
fn blue_along(tab: BrowserTab, curve: thread.Curve, shift: Vec2) -> Int {
  [4, 5, 6, 7].sum(joint => Int(color_in_cave(tab, curve.joint(joint) + shift).b)) / 4
}

test "a larva's line hangs below it, and ends where its beads do" {
  set_time_limit(120s)
  tab = open_cave()
  world = World(1)
  line = world.silk.threads[loner_in(world) * 3].now
  lit = blue_along(tab, line, Vec2.zero())
  expect lit > blue_along(tab, line, vec2(4, 0)) + 20
  expect lit > blue_along(tab, line, vec2(-4, 0)) + 20
  expect lit > blue_along(tab, line, (line.tip - line.anchor) * 0.7) + 20
}

// Whether anything within a few pixels has a midge's warm color.
fn is_amber_near(tab: BrowserTab, at: Vec2) -> Bool {
  [vec2(0, 0), vec2(0, -2), vec2(0, 2), vec2(-2, 0), vec2(2, 0)].any(
    shift => is_amber(color_in_cave(tab, at + shift))
  )
}

test "midges show as amber sparks, where the world has them" {
  set_time_limit(120s)
  tab = open_cave()
  var world = World(1)
  for _ in 0..2 { world.step() }
  for flier in world.swarm.midges[..6] {
    expect is_amber_near(tab, flier.at) and not is_amber_near(tab, flier.at + vec2(20, 0))
  }
}

test "the river mirrors the brightest lamps, each below its own" {
  set_time_limit(120s)
  tab = open_cave()
  lamps = World(1).stars.filter(star => 350 < star.at.x < 1450).sorted_by(star => -star.glow)
  images = lamps[..16].map(star => vec2(star.at.x, 720 + (720 - star.at.y) / 2.7))
  on_images = images.sum(at => Int(color_in_cave(tab, at).b)) / 16
  beside_them = images.sum(at => Int(color_in_cave(tab, at + vec2(12, 0)).b)) / 16
  expect on_images > 130 and on_images > beside_them + 35
}

// Lets time pass quickly, and then draws the result.
fn skip(tab: BrowserTab, time: Duration) {
  tab.set_gpu_drawing(false)
  wait(time)
  tab.set_gpu_drawing(true)
  wait(35ms)
}

fn point_in_cave(tab: BrowserTab, at: Vec2) {
  tab.point_at(css("canvas"), F64(at.x) * pixels_per_unit, F64(at.y) * pixels_per_unit)
}

fn tap_in_cave(tab: BrowserTab, at: Vec2) {
  point_in_cave(tab, at)
  tab.pointer_down()
  tab.pointer_up()
}

// Drags to the right, by 50 units in each stride.
fn drag_in_cave(tab: BrowserTab, from: Vec2, strides: Int) {
  tab.set_gpu_drawing(false)
  point_in_cave(tab, from)
  tab.pointer_down()
  for k in 1..=strides {
    wait(50ms)
    point_in_cave(tab, from + vec2(F32(k) * 50, 0))
  }

  tab.pointer_up()
}

// The colors at 12 by 12 places, which are spread over a box.
fn colors_around(tab: BrowserTab, center: Vec2, size: Vec2) -> List<TestColor> {
  List.filled_by(
    144,
    k => color_in_cave(tab, center + (vec2(F32(k % 12), F32(k / 12)) / 11 - 0.5) * size),
  )
}

fn is_amber(color: TestColor) -> Bool { color.r > 110 and color.r > color.b }

fn is_lilac(color: TestColor) -> Bool { color.b > color.r > color.g and color.r > 60 }

test "a tap on the river lets out a burst of midges, and sends a ring across the water" {
  set_time_limit(120s)
  tab = open_cave()
  at = vec2(1000, 800)
  expect colors_around(tab, at, vec2(40, 40)).count(is_amber) < 3
  tap_in_cave(tab, at)
  skip(tab, 100ms)
  expect colors_around(tab, at, vec2(40, 40)).count(is_amber) > 15

  calm = colors_around(tab, at + vec2(48, 0), vec2(16, 4)).count(color => color.b > 110)
  skip(tab, 1100ms)
  expect colors_around(tab, at + vec2(48, 0), vec2(16, 4)).count(color => color.b > 110) > calm + 15
}

test "a drag tangles the threads that it passes, which turn lilac, and leaves the rest alone" {
  set_time_limit(120s)
  tab = open_cave()
  (dragged, spared, size) = (vec2(760, 170), vec2(1400, 330), vec2(200, 110))
  expect colors_around(tab, dragged, size).count(is_lilac) < 2

  drag_in_cave(tab, vec2(500, 170), 8)
  skip(tab, 1500ms)
  expect colors_around(tab, dragged, size).count(is_lilac) > 4
  expect colors_around(tab, spared, size).count(is_lilac) < 2
}

test "a drag through empty air shows as streaks of spray" {
  set_time_limit(120s)
  tab = open_cave()
  (center, size) = (vec2(400, 620), vec2(110, 110))
  before = colors_around(tab, center, size).count(color => color.g > 55)

  drag_in_cave(tab, vec2(150, 620), 5)
  skip(tab, 100ms)
  expect colors_around(tab, center, size).count(color => color.g > 55) > before + 3
}

test "when the GPU is lost and found again, so is the cave" {
  set_time_limit(120s)
  tab = open_cave()
  tab.lose_gpu(missing_for: 1s)
  wait(2100ms)
  expect color_in_cave(tab, World(1).stars[0].at).b > 220
  expect color_in_cave(tab, vec2(1040, 690)).b > color_in_cave(tab, vec2(1040, 450)).b + 50
}

test "a browser with no GPU is told so" {
  tab = open_tab("/")
  wait(50ms)
  expect tab.is_visible("This page needs WebGPU.")
}
