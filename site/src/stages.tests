// What the page shows of the life cycle.
import shading { vec2 }
import test_tabs { BrowserTab, TestColor }
import ./glowworm { Stage }
import ./stars { Star }
import ./tabs { color_in_cave, feast, open_cave, pause_after, twin }
import ./world { World }

with test_tabs

// Those at a stage that have finished fading in, and have no other near enough to hide them.
fn plain_to_see(world: World, stage: Stage) -> List<Size> {
  found = world.seen.filter(id => {
    star = world.stars[id]
    star.stage == stage
      and world.colony.worms[id].seconds >= 2
      and world.seen.count(other => (world.stars[other].at - star.at).length() < 16) == 1
  })

  expect not found.is_empty()
  found
}

// Lamps are blue, and midges are amber.
fn is_pale(color: TestColor) -> Bool { color.r > 130 and color.r <= color.b < color.r + 50 }

fn color_by(tab: BrowserTab, star: Star, across: F32, down: F32) -> TestColor {
  color_in_cave(tab, star.at + vec2(across, down) * star.scale)
}

test "pupae are drawn as cases, adults as pale gnats and eggs as pearls, even in the widest view" {
  set_time_limit(20m)
  tab = open_cave()
  var world = twin()
  tab.set_gpu_drawing(false)
  feast(tab, edit world)
  pause_after(tab, edit world, 42)
  for id in plain_to_see(world, :pupa) {
    pupa = world.stars[id]
    expect color_by(tab, pupa, 0, 0).b > 220
    expect color_by(tab, pupa, 0, 6).r > color_by(tab, pupa, 8, 6).r + 35
  }

  // Its wings reach much farther than a midge's.
  for id in plain_to_see(world, :adult) {
    adult = world.stars[id]
    expect is_pale(color_by(tab, adult, 0, 0))
    for side in [-5, 5] {
      expect [-4, -3, -2].any(down => is_pale(color_by(tab, adult, F32(side), F32(down))))
    }
  }

  for id in plain_to_see(world, :egg) {
    egg = world.stars[id]
    expect is_pale(color_by(tab, egg, 0, 0)) and color_by(tab, egg, 8, 6).r < 50
  }
}
