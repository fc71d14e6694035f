// The larvae, their lamps, and the light that those cast.
import gpu
import graphics { RenderPass }
import shading { Quad, Rgb, Rgba, Vec2, exp, rgb, rgba, saturate, sin, smoothstep, sqrt, vec2 }
import ../stars { Star }
import ./setting { Setting }

const light_reach: F32 = 120
const halo_radius: F32 = 34
const body_length: F32 = 13

// Adds up the light that falls on each place. Red is how much there is, and green and blue point
// toward where it comes from.
pub fn cast_light(edit pass: RenderPass, stars: gpu.Buffer<Star>) {
  pass.draw_quads(
    stars,
    :sum,
    star => Quad.square(star.at, light_reach * sqrt(star.scale)),
    (pixel, star) => {
      toward = (star.at - pixel.position_2d()) / sqrt(star.scale)
      distance = toward.length()
      amount =
        star.glow * 0.13 / (1 + distance * distance / 260) * smoothstep(light_reach, 20, distance)
      leaning = toward * (amount / (distance + 5))
      rgba(amount, leaning.x, leaning.y, 0)
    },
  )
}

// A weak lamp is deep blue, and a strong one is nearer to green.
pub fn tint(star: Star) -> Rgb {
  rgb(0.015, 0.18, 1).mix(rgb(0.04, 0.66, 1), saturate(star.glow / 10 + star.seed * 0.3 - 0.1))
}

// No lamp is drawn much smaller than a pixel, or it could fall between them.
pub fn draw_lamps(edit pass: RenderPass, stars: gpu.Buffer<Star>, setting: Setting) {
  pass.draw_quads(
    stars,
    :add,
    star => Quad.square(star.at, halo_radius * star.scale),
    (pixel, star) => {
      distance = (pixel.position_2d() - star.at).length() / star.scale
      radius = max(0.95 + star.glow * 0.1, setting.pixel_size * 0.8 / star.scale)
      core = exp(-(distance / radius).powi(2)) * 2.6 * sqrt(max(star.glow, 0))
      halo =
        star.glow * 0.3 / (1 + distance * distance / 3.5) * smoothstep(halo_radius, 6, distance)
      breath = 1 + sin(setting.time * (0.6 + star.seed) + star.seed * 90) * 0.13
      (tint(star) * (core + halo) + rgb(0.1, 0.1, 0.06) * core).with_alpha(breath)
    },
  )
}

// The lamps as the river will show them. They're drawn tall, since a reflection is squashed, and
// taller still because water smears a light toward the viewer.
pub fn draw_reflections(edit pass: RenderPass, stars: gpu.Buffer<Star>, squash: F32) {
  pass.draw_quads(
    stars,
    :add,
    star => Quad.rectangle(star.at, vec2(20, 58 * squash), 0),
    (pixel, star) => {
      distance = (pixel.uv * 2 - 1).length()
      core =
        exp(-distance * distance * 60) * 0.3 + exp(-distance * 4) * (1 - saturate(distance)) * 0.035
      tint(star).with_alpha(core * star.glow * star.scale)
    },
  )
}

// A larva is a glassy, ringed worm, lit from the lamp in its tail.
pub fn draw_bodies(edit pass: RenderPass, stars: gpu.Buffer<Star>, setting: Setting) {
  pass.draw_quads(stars, :alpha, body_quad, (pixel, star) => {
    // `along` runs from 0.0 at the tail to 1.0 at the head.
    along = pixel.uv.x * 1.2 - 0.1
    wriggle = sin(along * 6 - setting.time * 0.9 + star.seed * 40) * saturate(along) * 0.75
    across = pixel.uv.y * 6 - 3 - wriggle
    beyond_ends = (along - saturate(along)) * body_length
    rings = sin(along * 58)
    from_spine = vec2(beyond_ends, across).length() / (1.05 + rings * 0.07 - along * 0.25)
    cover = saturate((1 - from_spine) * star.scale / setting.pixel_size + 0.5)

    flesh =
      rgb(0.035, 0.045, 0.07) + tint(star) * (sqrt(max(star.glow, 0)) * 0.3 * exp(-along * 1.7))
    head = smoothstep(0.9, 0.96, along)
    (flesh * (0.75 + rings * 0.2 + from_spine * 0.5)).mix(rgb(0.07, 0.04, 0.035), head)
      .with_alpha(cover * 0.9 * star.forms.larva)
  })
}

fn body_quad(star: Star) -> Quad {
  forward = star.heading * star.scale
  Quad {
    center: star.at + forward * (body_length / 2),
    across: forward * (body_length * 0.6),
    down: forward.perpendicular() * 3,
  }
}
