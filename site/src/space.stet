// Places in the cave as the moving and drawing code sees them, in the same units as roof.stet.
import shading { Vec2, clamp, random, vec2 }
import ./roof { Spot }

pub const width = F32(roof.cave_width)
pub const height = F32(roof.cave_height)
pub const water_y = F32(roof.water_level)

// Bare rock goes on this far to each side, so that a wide window needn't crop the roof.
pub const wings: F32 = 280

// The world always moves on by a sixtieth of a second.
pub const steps_per_second = 60
pub const step_seconds: F32 = 1.0 / 60.0

pub fn place_of(spot: Spot) -> Vec2 { vec2(F32(spot.x), F32(spot.y)) }

pub fn nearest_inside(at: Vec2) -> Vec2 { vec2(clamp(at.x, 0, width), clamp(at.y, 0, height)) }

// A place that's a little beyond a wall comes out as far within it, so that places which were apart
// don't pile up along the wall.
pub fn mirrored_inside(at: Vec2) -> Vec2 { nearest_inside(at) * 2 - at }

// The roof recedes toward the arch, so whatever clings to it is smaller there than it is overhead.
pub fn scale_at(at: Vec2) -> F32 {
  from_tunnel = (at - vec2(width / 2, water_y)).times(vec2(0.5, 1)).length()
  clamp(from_tunnel / 420 - 0.35, 0.42, 1.45)
}

// Two numbers from 0.0 to 1.0, which are always the same for the same seed.
pub fn random_pair(seed: Int) -> Vec2 { vec2(random(seed *% 2), random(seed *% 2 +% 1)) }
