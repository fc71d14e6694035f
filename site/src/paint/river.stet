// The river, which mirrors the roof, and the boulders that stand in it.
import gpu
import graphics { RenderPass, Texture }
import shading {
  Camera2d, Quad, Rgb, Rgba, Vec2, exp, mix, noise, rgb, rgba, saturate, sin, smoothstep, vec2,
}
import ../ripples { Ripple, ripple_seconds }
import ../space { water_y }
import ./setting { Setting, above_water, uv_in }

pub const surface = Camera2d {
  top_left: vec2(above_water.top_left.x, water_y),
  size: vec2(above_water.size.x, space.height - water_y),
}

// The reflection is this many times shorter than the cave, so that all of the roof shows in it.
pub const squash: F32 = 2.7

// From 0.0 at the far bank to 1.0 at the viewer's feet.
fn nearness(y: F32) -> F32 { saturate((y - water_y) / surface.size.y) }

// A ring on the water is seen from a low angle, as an ellipse with these radii.
fn reach_of(ripple: Ripple) -> Vec2 {
  vec2(1, 0.14 + nearness(ripple.at.y) * 0.16) * (ripple.size * (0.45 + nearness(ripple.at.y)))
}

// Adds up the ripples. Red and green are how the water slopes, and blue is the height of its
// crests.
pub fn draw_ripples(edit pass: RenderPass, ripples: gpu.Buffer<Ripple>) {
  pass.draw_quads(
    ripples,
    :sum,
    ripple => Quad.rectangle(ripple.at, reach_of(ripple) * 2, 0),
    (pixel, ripple) => {
      outward = pixel.uv * 2 - 1
      progress = ripple.age / ripple_seconds
      behind_front = progress - outward.length()
      strength =
        smoothstep(0, 0.05, behind_front) * exp(-behind_front.abs() * 4.5) * (1 - progress).powi(2)
      wave = sin(behind_front * 34) * strength
      slope = outward.normalize_or_zero() * wave
      rgba(slope.x, slope.y, max(wave, 0), 0)
    },
  )
}

// The current's own small waves, which look closer together toward the far bank.
fn swell(at: Vec2, time: F32) -> Vec2 {
  distance = 1 / (nearness(at.y) + 0.35)
  on_water = vec2((at.x - space.width / 2) * distance * 0.009, distance * 44)
  broad = on_water + vec2(time * 0.12, time * 0.55)
  fine = on_water * 2.6 + vec2(time * -0.3, time * 0.9)
  vec2(noise(broad) + noise(fine) * 0.5 - 0.75, noise(broad + 17) + noise(fine + 5) * 0.5 - 0.75)
}

// `mirror` is a picture of `above_water`, and `ripples` is one of `surface`.
pub fn color(at: Vec2, mirror: Texture, ripples: Texture, setting: Setting) -> Rgb {
  near = nearness(at.y)
  rings = ripples.sample(uv_in(surface, at))
  slope = swell(at, setting.time) * (0.55 + near * 0.6) + rings.rg() * 2
  source = vec2(at.x, water_y - (at.y - water_y) * squash) + slope.times(vec2(6.5, 20))
  reflected = mirror.sample(uv_in(above_water, source)).rgb()

  // A crest tilts toward the whole roof, and so picks up its general glow.
  sheen = rgb(0.01, 0.06, 0.16) * (rings.b * 4 + saturate(slope.y - 0.25) * 0.1)
  reflected * mix(0.62, 0.8, near) + sheen + rgb(0.0005, 0.003, 0.008)
}

// The mist that drifts along the far bank, as light to add.
pub fn haze(at: Vec2, time: F32) -> Rgb {
  wisps = noise(vec2(at.x / 210 - time * 0.05, at.y / 26))
    * (0.4 + noise(vec2(at.x / 70 + time * 0.06, at.y / 13)))
  rgb(0.004, 0.018, 0.045) * (wisps * exp(-((at.y - water_y + 8) / 42).powi(2)))
}

// The top of the boulders, which rise out of the water in the two nearest corners.
fn bank_y(x: F32) -> F32 {
  from_side = min(x * 0.85, (space.width - x) * 1.1)
  boulders = (noise(vec2(x / 85, 3)) - 0.5).abs() * 75
    + noise(vec2(x / 22, 9)) * 9
    + noise(vec2(x / 6, 1)) * 2
  905 + from_side * max(from_side, 110) / 620 - boulders
}

// They're nearly black, but their wet tops shine a little.
pub fn bank(at: Vec2, setting: Setting) -> Rgba {
  depth = at.y - bank_y(at.x)
  wetness = noise(at.rotate(vec2(0.9, 0.4)) / 7) * noise(at / 31)
  shine =
    rgb(0.004, 0.022, 0.06) * (exp(-max(depth, 0) / 2) * 0.7 + exp(-max(depth, 0) / 24) * wetness)
  (rgb(0.0006, 0.0012, 0.0035) + shine).with_alpha(saturate(depth / setting.pixel_size + 0.5))
}
