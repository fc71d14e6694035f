// Marks that are drawn over the cave for the viewer, and aren't part of it.
import gpu
import graphics { RenderPass }
import shading { Quad, Vec2, rgb, saturate }
import ../chart { Chart }
import ../stars { Star }
import ./setting { Setting }

const chalk = rgb(0.9, 0.78, 0.5)

// A mark follows the places that are `radius` from a straight line. So it's a plain stroke if the
// radius is zero, and a ring if the line has no length.
pub data Mark { from: Vec2, to: Vec2, radius: F32 = 0, strength: F32 }

fn Mark.ring(center: Vec2, radius: F32, strength: F32) -> Mark {
  Mark { from: center, to: center + shading.vec2(0.01, 0), radius, strength }
}

// A ring around the glowworm that's being watched. Only a larva's body lies to one side of its
// lamp.
pub fn around(star: Star) -> Mark {
  Mark.ring(star.at + star.heading * (star.scale * 6 * star.forms.larva), star.scale * 11 + 4, 1)
}

// The lines of the constellations, which stop short of the lamps that they join.
pub fn of_chart(sky: Chart, stars: [Star]) -> List<Mark> {
  var marks = List<Mark>()
  for link, strength in sky.ink {
    (from, to) = (stars[link.from].at, stars[link.to].at)
    gap = (to - from).normalize_or_zero() * 7
    marks.push(Mark { from: from + gap, to: to - gap, strength: strength * 0.6 })
    for end in [from, to] { marks.push(Mark.ring(end, 7, strength * 0.25)) }
  }

  marks
}

pub fn draw(edit pass: RenderPass, marks: gpu.Buffer<Mark>, setting: Setting) {
  half_width = setting.view.size.y / 1800
  pass.draw_quads(
    marks,
    :add,
    mark => Quad.stroke(mark.from, mark.to, mark.radius + half_width + setting.pixel_size * 2),
    (pixel, mark) => {
      (offset, line) = (pixel.position_2d() - mark.from, mark.to - mark.from)
      from_line = (offset - line * saturate(offset.dot(line) / line.length_squared())).length()
      cover = saturate((half_width - (from_line - mark.radius).abs()) / setting.pixel_size + 0.6)
      chalk.with_alpha(cover * mark.strength)
    },
  )
}
