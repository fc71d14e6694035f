// Which glowworm a hold picks, when things move under it.
import random { Rng }
import shading { Vec2, vec2 }
import test_tabs { css, wait }
import ./camera { Camera }
import ./glowworm { Glowworm }
import ./tabs { feast, midges_in, open_window, pause_after, twin, watched_in }
import ./world { World }

with test_tabs

const window = vec2(880, 500)

type Target = creeping_larva | any_larva | pupa | adult | egg | dying_adult | bare_rock

fn Target.suits(self, worm: Glowworm) -> Bool {
  match self {
    :creeping_larva => worm.stage() == :larva and worm.mood() == :creeping
    :any_larva | :bare_rock => worm.stage() == :larva
    :pupa => worm.stage() == :pupa
    :adult => worm.stage() == :adult
    :egg => worm.stage() == :egg
    :dying_adult => worm.life is :adult(8 | 9, _)
  }
}

fn pixel_of(id: Int, world: World, lens: Camera) -> Vec2 {
  lens.in_window(world.stars[id].at) * window
}

fn nearest_living(pixel: Vec2, world: World, lens: Camera) -> Int? {
  world.colony.living.keys()
    .map(id => (Int(id), (pixel_of(id, world, lens) - pixel).length()))
    .filter(((_, distance)) => distance <= 20)
    .min_by(((_, distance)) => distance)
    .map(((id, _)) => id)
}

// A whole pixel that's next to such a glowworm, or for bare rock, to where a larva will be once the
// view has become `later`.
fn aim_at(target: Target, world: World, lens: Camera, later: Camera, edit hand: Rng) -> Vec2? {
  pixels = world.colony.living.keys()
    .filter(id => target.suits(world.colony.worms[id]))
    .map(
      id => pixel_of(id, world, if target == :bare_rock { later } else { lens }).map(shading.floor)
    )
    .filter(at => 0 < at.x < 860 and 0 < at.y < 400)
    .filter(at => target != :bare_rock or nearest_living(at, world, lens) is none)
  if pixels.is_empty() { none } else { pixels[hand.below(pixels.size)] }
}

table ViewKey | key: Str | shift: Vec2   | scale: F32 {
  closer      | "+"      | vec2(0, 0)    | 2
  wider       | "-"      | vec2(0, 0)    | 0.5
  left        | "left"   | vec2(0.1, 0)  | 1
  right       | "right"  | vec2(-0.1, 0) | 1
  up          | "up"     | vec2(0, 0.1)  | 1
}

fn moved(take lens: Camera, ways: [ViewKey]) -> Camera {
  for way in ways { lens.drag(vec2(0.5, 0.5), way.shift + 0.5, way.scale) }

  lens
}

test "a hold watches what was nearest as it began, or failing that, what's nearest as it ends" {
  set_time_limit(20m)
  tab = open_window(1, 880, 500)
  var world = twin(), hand = random.new(1)
  feast(tab, edit world)
  pause_after(tab, edit world, 30)
  tab.set_gpu_drawing(false)
  tab.set_frame_rate(30)

  var tried = Set<Target>(), moved_off = 0, died = 0, came_near = 0
  for round in 0..42 {
    before: List<ViewKey> = if hand.chance(0.5) { [:closer, :up, :up, :up] } else { [] }
    during = List.filled_by(hand.below(3), _ => ViewKey.all[hand.below(ViewKey.all.size)])
    (lens, later) = (moved(Camera(), before), moved(Camera(), before + during))
    target = Target.all[round % Target.all.size]
    pixel = aim_at(target, world, lens, later, edit hand) else continue
    first = nearest_living(pixel, world, lens)
    for way in before { tab.press(way.key) }
    tab.point_at(css("canvas"), F64(pixel.x), F64(pixel.y))
    tab.pointer_down()

    // The cave is paused again just before the hold ends, so that its twin can be exact.
    is_hurried = target == :dying_adult or hand.chance(0.3)
    tab.press(if is_hurried { "h" } else { "p" })
    wait(400ms)
    tab.press("p")
    for _ in 0..(if is_hurried { 144 } else { 24 }) { world.step() }
    for way in during { tab.press(way.key) }

    wait(200ms)
    expect midges_in(tab) == world.swarm.midges.size
    last = nearest_living(pixel, world, later)
    if first is some(id) and world.colony.living.has(id) {
      expect watched_in(tab) == id
      if last != id { moved_off += 1 }
    } else {
      expect watched_in(tab) == last
      if first is not none { died += 1 } else if last is not none { came_near += 1 }
    }

    // It slips as it lifts, so that no midges end the pause.
    tab.point_at(css("canvas"), F64(pixel.x) + 15.0, F64(pixel.y))
    tab.pointer_up()
    for key in ["escape", "-", "-", "-"] { tab.press(key) }
    tried.add(target)
  }

  expect tried.size == Target.all.size and moved_off >= 10 and died > 0 and came_near > 0
}
