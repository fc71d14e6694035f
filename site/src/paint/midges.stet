// Midges, which are the only warm color in the cave.
import gpu
import graphics { RenderPass }
import shading { Quad, Rgb, Vec2, exp, rgb, saturate, sin, smoothstep, vec2 }
import ../space
import ../swarm { Morsel, haul_seconds }
import ../world { World }
import ./setting { Setting }

const amber = rgb(1, 0.5, 0.1)
const reach: F32 = 11

// A midge as it's drawn. `trail` reaches back the way that it came, and `flare` is the light of a
// catch.
pub data Spark { at: Vec2, trail: Vec2, size: F32, strength: F32, flare: F32 = 0, phase: F32 }

pub fn sparks_of(world: World) -> List<Spark> {
  flying = world.swarm.midges.map(flier => Spark {
    at: flier.at,
    trail: flier.velocity * -0.11,
    size: 0.6 + space.scale_at(flier.at) * 0.4,
    strength: flier.presence(),
    phase: flier.age * 47,
  })

  flying + world.swarm.morsels.map(morsel => caught_spark(morsel))
}

// It struggles where it stuck, and is then drawn up the line and swallowed.
fn caught_spark(morsel: Morsel) -> Spark {
  progress = morsel.age / haul_seconds
  along = morsel.stuck_at * smoothstep(0.9, 0.25, progress)
  struggle = vec2(sin(morsel.age * 38) * (1 - progress) * 0.7, 0)
  at = morsel.curve.point(along) + struggle
  Spark {
    at,
    trail: Vec2.zero(),
    size: 0.6 + space.scale_at(at) * 0.4,
    strength: smoothstep(1, 0.8, progress),
    flare: exp(-morsel.age * 2.2),
    phase: morsel.age * 25,
  }
}

pub fn draw(edit pass: RenderPass, sparks: gpu.Buffer<Spark>, setting: Setting) {
  pass.draw_quads(
    sparks,
    :add,
    spark => Quad.stroke(spark.at, spark.at + spark.trail + vec2(0, 0.01), reach * spark.size),
    (pixel, spark) => spark.color(pixel.position_2d(), setting).with_alpha(spark.strength),
  )
}

fn Spark.color(self, at: Vec2, setting: Setting) -> Rgb {
  offset = (at - @at) / @size
  radius = max(0.8, setting.pixel_size * 0.75 / @size)
  body = exp(-offset.times(vec2(1.15, 0.8)).length_squared() / (radius * radius)) * 2.6

  // The two wings are mirror images, so the distance across needs no sign.
  on_wing =
    vec2(offset.x.abs(), offset.y).rotate(vec2(0.85, 0.45 + sin(@phase) * 0.45)) - vec2(1.7, 0)
  wings = smoothstep(1.5, 0.9, on_wing.times(vec2(1, 2.4)).length()) * 0.22

  behind = saturate((at - @at).dot(@trail) / (@trail.length_squared() + 0.01))
  streak = exp(-(at - @at - @trail * behind).length_squared() / (radius * radius * 0.5))
    * (1 - behind) * 0.3
  halo = (0.12 + @flare * 2.2) / (1 + offset.length_squared() * 0.3)
    * smoothstep(reach, 2, offset.length())
  amber * (body + streak + halo) + rgb(0.9, 0.8, 0.6) * wings
}
