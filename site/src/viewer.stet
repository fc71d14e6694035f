// What the viewer has asked for, and what the page has to show them.
import shading { Vec2, vec2 }
import ./camera { Camera }
import ./space
import ./world { World }

const step_ms = 1000.0 / space.steps_per_second

// The world belongs to the task that runs it, so the viewer's wishes wait here for the next frame.
pub type Wish = release(at: Vec2) | puff(at: Vec2, velocity: Vec2)

var wishes: List<Wish> = []
var unspent_ms = step_ms / 4.0

pub var lens = Camera()

pub fn wish_for(wish: Wish) { @wishes.push(wish) }

pub fn drag_view(from: Vec2, to: Vec2, scale: F32) { @lens.drag(from, to, scale) }

// Brings the world and the view up to date, for a frame that comes this long after the last.
pub fn advance(edit world: World, elapsed_ms: F64, aspect: F32) {
  for wish in replace(edit @wishes, []) { grant(edit world, wish) }

  // Steps are all the same length. A hidden tab gets no frames, so the gap is limited.
  gap_ms = min(elapsed_ms, 4.0 * step_ms)
  @unspent_ms += gap_ms
  while @unspent_ms >= step_ms {
    world.step()
    @unspent_ms -= step_ms
  }

  @lens.resize(aspect)
  @lens.advance(F32(gap_ms / 1000.0))
}

fn grant(edit world: World, wish: Wish) {
  match wish {
    :release(at) => world.release_midges(at)
    :puff(at, velocity) => world.puff(at, velocity)
  }
}
