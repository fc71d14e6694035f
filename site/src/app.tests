import shading { Vec2, vec2 }
import test_tabs { BrowserTab, TestColor, css, open_blank_tab, open_tab, wait }
import ./thread

with test_tabs

// The window has the cave's own shape, so all of the cave shows.
const pixels_per_unit = 0.5

fn open_cave() -> BrowserTab {
  tab = open_blank_tab()
  tab.add_gpu()
  tab.resize(880, 500)
  tab.visit("/")
  wait(50ms)
  tab
}

fn color_in_cave(tab: BrowserTab, at: Vec2) -> TestColor {
  tab.color_at(css("canvas"), F64(at.x) * pixels_per_unit, F64(at.y) * pixels_per_unit)
}

test "each larva's lamp shines blue where it clings, on dark rock" {
  set_time_limit(120s)
  tab = open_cave()
  stars = World(1).stars
  for star in stars[..12] {
    color = color_in_cave(tab, star.at)
    expect color.b > 220 and color.b > color.r
  }

  wall = color_in_cave(tab, vec2(60, 690))
  expect 5 < wall.b < 70
  expect color_in_cave(tab, vec2(1040, 690)).b > wall.b + 50
}

// A larva whose lines hang well clear of anyone else's.
fn loner_in(world: World) -> Int {
  world.stars.find_where(star => {
    star.scale > 1.2
      and star.glow > 3
      and world.stars.count(other => (other.at - star.at).length() < 70) == 1
  }) else panic("every larva has a neighbor")
}

// The average blue down the lower half of a curve, after it's been moved by `shift`.
fn blue_along(tab: BrowserTab, curve: thread.Curve, shift: Vec2) -> Int {
  [4, 5, 6, 7].sum(joint => Int(color_in_cave(tab, curve.joint(joint) + shift).b)) / 4
}

test "a larva's line hangs below it, and ends where its beads do" {
  set_time_limit(120s)
  tab = open_cave()
  world = World(1)
  line = world.silk.threads[loner_in(world) * 3].now
  lit = blue_along(tab, line, Vec2.zero())
  expect lit > blue_along(tab, line, vec2(4, 0)) + 20
  expect lit > blue_along(tab, line, vec2(-4, 0)) + 20
  expect lit > blue_along(tab, line, (line.tip - line.anchor) * 0.7) + 20
}

// Whether anything within a few pixels has a midge's warm color.
fn is_amber_near(tab: BrowserTab, at: Vec2) -> Bool {
  [vec2(0, 0), vec2(0, -2), vec2(0, 2), vec2(-2, 0), vec2(2, 0)].any(shift => {
    color = color_in_cave(tab, at + shift)
    color.r > 110 and color.r > color.b
  })
}

test "midges show as amber sparks, where the world has them" {
  set_time_limit(120s)
  tab = open_cave()
  var world = World(1)
  for _ in 0..2 { world.step() }
  for flier in world.swarm.midges[..6] {
    expect is_amber_near(tab, flier.at) and not is_amber_near(tab, flier.at + vec2(20, 0))
  }
}

test "the river mirrors the brightest lamps, each below its own" {
  set_time_limit(120s)
  tab = open_cave()
  lamps = World(1).stars.filter(star => 350 < star.at.x < 1450).sorted_by(star => -star.glow)
  images = lamps[..16].map(star => vec2(star.at.x, 720 + (720 - star.at.y) / 2.7))
  on_images = images.sum(at => Int(color_in_cave(tab, at).b)) / 16
  beside_them = images.sum(at => Int(color_in_cave(tab, at + vec2(12, 0)).b)) / 16
  expect on_images > 130 and on_images > beside_them + 35
}

test "a browser with no GPU is told so" {
  tab = open_tab("/")
  wait(50ms)
  expect tab.is_visible("This page needs WebGPU.")
}
