// Opening the page: its address, and its GPU.
import shading { vec2 }
import test_tabs { BoundingBox, BrowserTab, open_tab, wait }
import ./tabs { color_in_cave, eel_in, open_window }

with test_tabs

test "an address names its cave whatever else it has, and only by `cave`" {
  set_time_limit(10m)
  tab = open_window(1, 880, 500)
  first = eel_at(tab, "/?cave=1")
  for address in ["/?cave=1&from=a-friend", "/?cave=1#roof", "/?concave=2&cave=1"] {
    expect eel_at(tab, address) == first
  }

  expect eel_at(tab, "/?cave=2") != first and eel_at(tab, "/?concave=1") != first
}

fn eel_at(tab: BrowserTab, address: Str) -> BoundingBox {
  tab.visit(address)
  wait(50ms)
  tab.click("Star chart")
  wait(20ms)
  eel_in(tab)
}

test "when the GPU is lost and found again, so is the cave" {
  set_time_limit(10m)
  tab = open_window(1, 880, 500, is_for_pictures: true)
  tab.set_gpu_drawing(true)
  tab.lose_gpu(missing_for: 1s)
  wait(2100ms)
  expect color_in_cave(tab, World(1).stars[0].at).b > 220
  expect color_in_cave(tab, vec2(1040, 690)).b > color_in_cave(tab, vec2(1040, 450)).b + 50
}

test "a browser with no GPU is told so" {
  tab = open_tab("/")
  wait(50ms)
  expect tab.is_visible("This page needs WebGPU.")
}
