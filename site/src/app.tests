import shading { Vec2, vec2 }
import test_tabs { BrowserTab, TestColor, css, open_blank_tab, open_tab, wait }

with test_tabs

// The window has the cave's own shape, so all of the cave shows.
const pixels_per_unit = 0.5

fn open_cave() -> BrowserTab {
  tab = open_blank_tab()
  tab.add_gpu()
  tab.resize(880, 500)
  tab.visit("/")
  wait(50ms)
  tab
}

fn color_in_cave(tab: BrowserTab, at: Vec2) -> TestColor {
  tab.color_at(css("canvas"), F64(at.x) * pixels_per_unit, F64(at.y) * pixels_per_unit)
}

test "each larva's lamp shines blue where it clings, on dark rock" {
  set_time_limit(120s)
  tab = open_cave()
  stars = World(1).stars
  for star in stars[..12] {
    color = color_in_cave(tab, star.at)
    expect color.b > 220 and color.b > color.r
  }

  wall = color_in_cave(tab, vec2(60, 690))
  expect 5 < wall.b < 70
  expect color_in_cave(tab, vec2(1040, 690)).b > wall.b + 50
}

test "a browser with no GPU is told so" {
  tab = open_tab("/")
  wait(50ms)
  expect tab.is_visible("This page needs WebGPU.")
}
