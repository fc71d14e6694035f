// Glowworms when they aren't larvae: eggs, pupae and adults.
import gpu
import graphics { RenderPass }
import shading { Quad, Rgba, Vec2, exp, rgb, saturate, sin, smoothstep, sqrt, vec2 }
import ../stars { Star }
import ./lamps
import ./setting { Setting }

// No form reaches farther than this from its star, at a scale of 1.0.
const reach: F32 = 13

// Whether there's anything of it to draw here.
pub fn shows(star: Star) -> Bool { star.forms.egg + star.forms.pupa + star.forms.adult > 0 }

// Eggs and cases cling to the rock, behind the lamps.
pub fn draw_clinging(edit pass: RenderPass, stars: gpu.Buffer<Star>, setting: Setting) {
  pass.draw_quads(
    stars,
    :alpha,
    star => quad_of(star),
    (pixel, star) => {
      (at, blur) = ((pixel.position_2d() - star.at) / star.scale, setting.pixel_size / star.scale)
      if star.forms.egg > 0 { pearl(star, at, blur) } else { case(star, at, blur, setting.time) }
    },
  )
}

// Adults fly in front of everything.
pub fn draw_flying(edit pass: RenderPass, stars: gpu.Buffer<Star>, setting: Setting) {
  pass.draw_quads(
    stars,
    :alpha,
    star => quad_of(star),
    (pixel, star) => {
      gnat(
        star,
        (pixel.position_2d() - star.at) / star.scale,
        setting.pixel_size / star.scale,
        setting.time,
      )
    },
  )
}

fn quad_of(star: Star) -> Quad { Quad.square(star.at, reach * star.scale) }

// How much of a pixel a shape covers, given how far inside the shape it is and the pixel's size.
fn cover(depth: F32, blur: F32) -> F32 { saturate(depth / blur + 0.5) }

// A line that's finer than a pixel is drawn wider and fainter.
fn hair(at: Vec2, from: Vec2, to: Vec2, blur: F32) -> F32 {
  (offset, line) = (at - from, to - from)
  distance = (offset - line * saturate(offset.dot(line) / line.length_squared())).length()
  saturate(1 - distance / max(blur, 0.3)) * min(0.45 / blur, 1)
}

// Even in the widest view, it's never smaller than a pixel or two.
fn pearl(star: Star, at: Vec2, blur: F32) -> Rgba {
  radius = max(2.6, blur * 1.2)
  on_pearl = at / radius
  gleam = exp(-(on_pearl - vec2(-0.35, -0.4)).length_squared() * 9)
  nacre =
    rgb(0.95, 0.85, 0.9).mix(rgb(0.2, 0.3, 0.5), saturate(on_pearl.dot(vec2(0.35, 0.5)) + 0.35))
  (nacre + rgb(1.6, 1.6, 1.6) * gleam).with_alpha(
    cover(radius - at.length(), blur) * star.forms.egg
  )
}

// A ribbed case, which tapers downward and sways a little on its thread. Its lamp shows through it.
fn case(star: Star, at: Vec2, blur: F32, time: F32) -> Rgba {
  hanger = vec2(0, -12)
  hung = vec2(at.x - sin(time * 0.8 + star.seed * 50) * (at.y - hanger.y) * 0.05, at.y)
  along = (hung.y - 2) / 9
  half_width = 3.6 * sqrt(saturate(1 - along * along)) * (1 - along * 0.35)
  shell = cover(min(half_width - hung.x.abs(), 9 - (hung.y - 2).abs()), blur)

  ribs = 0.8 + sin(hung.y * 3) * 0.2 * saturate(along * 3 + 1)
  rim = saturate(hung.x.abs() / max(half_width, 0.1)).powi(2)
  husk = rgb(0.1, 0.24, 0.2) * (0.7 + rim * 1.2) + lamps.tint(star) * (star.glow * 0.05)
  thread = hair(hung, hanger, vec2(0, -6), blur)
  (husk * ribs).with_alpha(max(shell, thread) * star.forms.pupa)
}

// It's many times the size of a midge, and white where a midge is amber. Its two sides are mirror
// images, so the distance across needs no sign.
fn gnat(star: Star, at: Vec2, blur: F32, time: F32) -> Rgba {
  side = vec2(at.x.abs(), at.y)
  body = max(
    cover(1.3 - (side - vec2(0, -2)).length(), blur),
    cover(0.85 - (side - vec2(0, side.y.clamp(-4, 5))).length(), blur),
  )

  beat = sin(time * 21 + star.seed * 40)
  on_wing =
    (side - vec2(0, -2)).rotate(vec2(1, 0.35 + beat * 0.3).normalize_or_zero()) - vec2(5.2, 0)
  wings = cover(1.7 - on_wing.times(vec2(0.37, 1)).length(), blur) * 0.6

  knee = vec2(3.5, 1.5)
  legs = max(hair(side, vec2(0, -1), knee, blur), hair(side, knee, vec2(5.5, 8.5), blur))
    + hair(side, vec2(0, 0), vec2(2.4, 10), blur)
  halo = smoothstep(reach, 0, at.length()).powi(2) * 0.07
  rgb(1.9, 2, 2)
    .mix(rgb(0.8, 1, 1.15), 1 - body)
    .with_alpha(saturate(max(body, max(wings, legs * 0.6)) + halo) * star.forms.adult)
}
