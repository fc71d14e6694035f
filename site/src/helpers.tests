import shading { vec2 }
import ./roof { Spot }
import ./stars { Star }

pub fn spot(x: Int, y: Int) -> Spot { Spot.at(x, y) else panic("({x}, {y}) isn't on the roof") }

// A larva whose first line hangs from (x, y).
pub fn star_at(x: F32, y: F32, glow: F32 = 5) -> Star {
  Star { at: vec2(x - 0.8, y), heading: vec2(1, 0), scale: 1, glow, seed: 0 }
}
