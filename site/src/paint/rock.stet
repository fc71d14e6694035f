// The limestone, as a row of arches that recede down the tunnel, each fringed with stalactites.
import shading {
  Rgb, Rgba, Vec2, abs, exp, floor, fract, mix, noise, random, rgb, rgba, saturate, smoothstep,
  sqrt, transparent, vec2,
}
import ../space

// `crown` is the height of an arch's middle, which is `shift` to the right of the cave's. The wider
// its `span`, the flatter it is. `mist` is how much the air in front hides it.
data Arch { crown: F32, shift: F32, span: F32, scale: F32, mist: F32 }

// From near to far. The larvae live on the first four.
const arches: [Arch; 8] = [
  Arch { crown: 52, shift: -90, span: 5200, scale: 1.5, mist: 0 },
  Arch { crown: 190, shift: 70, span: 3900, scale: 1.15, mist: 0.012 },
  Arch { crown: 310, shift: -50, span: 3100, scale: 0.9, mist: 0.03 },
  Arch { crown: 412, shift: 0, span: 2300, scale: 0.78, mist: 0.045 },
  Arch { crown: 478, shift: 70, span: 1500, scale: 0.66, mist: 0.17 },
  Arch { crown: 540, shift: 130, span: 950, scale: 0.54, mist: 0.31 },
  Arch { crown: 592, shift: 120, span: 520, scale: 0.42, mist: 0.48 },
  Arch { crown: 636, shift: 165, span: 250, scale: 0.3, mist: 0.7 },
]

const tunnel_mouth = vec2(1040, 700)

// A row of spikes, one in each unit of x. Most are stubs, and a few are nearly 1.0 long.
fn spikes(x: F32) -> F32 {
  cell = floor(x).to_int_clamped(-100_000, 100_000)
  from_tip = abs(fract(x) - 0.5) * 2
  taper = 1 - sqrt(from_tip * from_tip + 0.002)
  random(cell).powi(3) * (smoothstep(0.55, 1, taper) * 0.45 + max(taper, 0).powi(2) * 0.55)
}

// The height of the arch's lower edge.
fn Arch.edge(self, x: F32) -> F32 {
  from_middle = x - space.width / 2 - @shift
  along = x / @scale + @crown * 7
  bulges = noise(vec2(along / 150, @crown)) * 44 + noise(vec2(along / 37, @crown)) * 12
  fringe = spikes(along / 67) * 125 + spikes(along / 29) * 62 + spikes(along / 11) * 16
  @crown + from_middle * from_middle / @span + (bulges + fringe - 22) * @scale
}

// The height of the bank at the arch's feet, with its stalagmites. In midstream it's under water.
fn Arch.floor(self, x: F32) -> F32 {
  toward_wall = abs(x - space.width / 2 - @shift) / sqrt((space.water_y - @crown) * @span)
  along = x / @scale + @crown * 11
  rubble = noise(vec2(along / 45, @crown)) * 26 + noise(vec2(along / 11, @crown)) * 6
  mounds = rubble + spikes(along / 83) * 190 + spikes(along / 37) * 70
  space.water_y + 6 - mounds * @scale * smoothstep(0.4, 0.72, toward_wall)
}

// How far a place is inside the arch or its bank, and which way the open air is.
fn Arch.depth_at(self, at: Vec2) -> (F32, Vec2) {
  (edge, bank) = (@edge(at.x), @floor(at.x))
  down = vec2((edge - @edge(at.x + 0.25)) * 4, 1).normalize_or_zero()
  up = vec2((@floor(at.x + 0.25) - bank) * 4, -1).normalize_or_zero()
  (in_roof, in_bank) = ((edge - at.y) * max(down.y, 0.25), (at.y - bank) * max(-up.y, 0.25))
  if in_roof > in_bank { (in_roof, down) } else { (in_bank, up) }
}

// How far the rock stands out toward the viewer. Running water has left it fluted.
fn Arch.relief(self, at: Vec2) -> F32 {
  on_rock = at / @scale + vec2(@crown * 3, 0)
  warp = noise(on_rock / 70)
  flutes = noise(vec2(on_rock.x / 15 + warp * 1.6, on_rock.y / 85))
  lumps = noise(on_rock.rotate(vec2(0.8, 0.6)) / 19) * 3.4
    + noise(on_rock.rotate(vec2(0.6, -0.8)) / 7) * 1.3
    + noise(on_rock / 2.6) * 0.35
  (warp * 22 + flutes * 8 + lumps) * @scale
}

// Limestone is pocked and grainy, which shows when it's seen from close by.
fn pitting(on_rock: Vec2) -> F32 {
  pocks = noise(on_rock.rotate(vec2(0.9, 0.44)) / 11) * 0.6
    + noise(on_rock.rotate(vec2(0.3, 0.95)) / 4.3) * 0.4
  0.5 + smoothstep(0.25, 0.6, pocks) * 0.45 + noise(on_rock.rotate(vec2(0.7, -0.7)) / 1.3) * 0.25
}

// `inside` is the distance to the edge, which lies toward `outward`. The rock curves away there.
fn Arch.surface(self, at: Vec2, inside: F32, outward: Vec2, shade: F32) -> Rgba {
  here = @relief(at)
  bumps = vec2(here - @relief(at + vec2(0.5, 0)), here - @relief(at + vec2(0, 0.5))) * 2
  slope = bumps + outward * (exp(-max(inside, 0) / (7 * @scale)) * 1.1)
  normal = slope / sqrt(1 + slope.length_squared())
  rgba(shade * (0.3 + here / @scale / 24) * pitting(at / @scale), normal.x, normal.y, @mist)
}

// The rock at a place, before it's lit. Red is its paleness, green and blue are the way that it
// faces, and alpha is the mist. `pixel` is the size of a pixel, over which edges are smoothed.
pub fn survey(at: Vec2, pixel: F32) -> Rgba {
  var seen = transparent, uncovered: F32 = 1, shade: F32 = 1
  for arch in arches {
    (inside, outward) = arch.depth_at(at)
    cover = saturate(inside / pixel + 0.5) * uncovered
    if cover > 0 { seen += arch.surface(at, inside, outward, shade) * cover }
    uncovered -= cover
    if uncovered <= 0 { break }

    // Each arch leaves a recess behind it, which little light gets into.
    from_middle = at.x - space.width / 2 - arch.shift
    below = at.y - arch.crown - from_middle * from_middle / arch.span
    shade = mix(0.12, 1, smoothstep(-10, 95, below / arch.scale))
  }

  seen + rgba(0, 0, 0, uncovered)
}

// The color of surveyed rock under the lamps' light, which is as `lamps.cast_light` leaves it.
pub fn color(at: Vec2, rock: Rgba, light: Rgba) -> Rgb {
  normal = rock.gb()
  lamplight = max(light.r * 0.55 + normal.dot(light.gb()) * 2.2, light.r * 0.08)

  // A trace of daylight comes up the tunnel, and catches whatever faces it.
  to_mouth = tunnel_mouth - at
  daylight = exp(-to_mouth.times(vec2(0.55, 1)).length() / 170)
  rim = saturate(normal.dot(to_mouth.normalize_or_zero()) + 0.15).powi(2)
  lit = rgb(0.004, 0.036, 0.11) * (lamplight / sqrt(1 + light.r * 0.5))
    + rgb(0.0015, 0.003, 0.009)
    + rgb(0.008, 0.024, 0.06) * (rim * (0.3 + daylight * 2))

  mist = rgb(0.003, 0.012, 0.06)
    + rgb(0.012, 0.16, 0.33) * daylight
    + rgb(0.08, 0.3, 0.22) * daylight.powi(4)
  lit * (rock.r * (1 - rock.a)) + mist * rock.a
}
