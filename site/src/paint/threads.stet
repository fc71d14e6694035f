// The fishing lines, strung with drops of glue that catch the light.
import gpu
import graphics { RenderPass }
import shading { Rgb, Vec2, black, exp, fract, random, rgb, saturate, sin, sqrt, vec2 }
import ../stars { Star }
import ../thread { Curve, bead_spacing, piece_count }
import ../world { World }
import ./lamps
import ./setting { Setting }

// Knotted silk clouds over, and turns lilac.
const clouded = rgb(0.4, 0.2, 0.75)

// A piece of line. `lamp` is its owner's light, and `cloud` rises to 1.0 as it's tangled.
pub data Strand {
  curve: Curve,
  beads: F32,
  scale: F32,
  lamp: Rgb,
  seed: F32,
  cloud: F32 = 0,
  strength: F32 = 1,
}

fn Strand.new(curve: Curve, length: F32, owner: Star, number: Int) -> Strand {
  Strand {
    curve,
    beads: length / (bead_spacing * owner.scale),
    scale: owner.scale,
    lamp: lamps.tint(owner) * owner.glow,
    seed: owner.seed + F32(number) * 0.37,
  }
}

pub fn strands_of(world: World) -> List<Strand> {
  var strands = world.silk.threads.map(hanging => {
    // A hatchling's stubs fade in with it.
    owner = world.stars[hanging.line.owner]
    Strand {
      ..Strand(hanging.now, hanging.length, owner, hanging.line.number),
      strength: owner.forms.larva,
    }
  })

  for knot in world.tangles.knots {
    strands[world.silk.position_of(knot.caught)].cloud = 1
    strands[world.silk.position_of(knot.holder)].cloud = 0.5
  }

  for scrap in world.scraps {
    falling = Strand(scrap.curve, scrap.length, world.stars[scrap.owner], 0)
    strands.push(Strand {
      ..falling,
      lamp: black,
      cloud: if scrap.origin == :knot { 0.7 } else { 0 },
    })
  }

  strands
}

// A point on a strand. `across` is its distance from the middle, in the cave's units.
data Place { along: F32, across: F32, nearby_light: F32 }

pub fn draw(edit pass: RenderPass, strands: gpu.Buffer<Strand>, setting: Setting) {
  pass.draw(
    :triangle_strip,
    (piece_count + 1) * 2,
    strands.size,
    :add,
    (corner, number) => {
      strand = strands.items()[number]
      along = F32(corner / 2) / F32(piece_count)
      across = (F32(corner % 2) * 2 - 1) * (1.3 * strand.scale + setting.pixel_size * 1.5)
      at = strand.curve.point(along) + strand.sideways(along) * across
      (setting.view.project(at), Place { along, across, nearby_light: setting.light_at(at).r })
    },
    (_, place, number) => strands.items()[number].color(place, setting).opaque(),
  )
}

fn Strand.sideways(self, along: F32) -> Vec2 {
  (@curve.point(along + 0.05) - @curve.point(along - 0.05)).normalize_or_zero().perpendicular()
}

fn Strand.color(self, place: Place, setting: Setting) -> Rgb {
  // Beads are counted from the tip, since new ones are added at the top.
  from_tip = (1 - place.along) * @beads
  bead = from_tip.to_int_clamped(0, 99)
  luck = random(bead + (@seed * 9000).to_int_clamped(0, 99_999))
  radius = @scale * (if bead == 0 { 1.05 } else { 0.42 + luck * 0.45 })
  offset = vec2(place.across, (fract(from_tip) - 0.3 - luck * 0.4) * bead_spacing * @scale * 0.75)

  // Anything finer than a pixel is drawn wider and fainter, so that it doesn't flicker.
  blurred = max(radius, setting.pixel_size * 0.6)
  drop =
    saturate((blurred - offset.length()) / setting.pixel_size + 0.5) * (radius / blurred).powi(2)
  silk = saturate(1 - place.across.abs() / max(setting.pixel_size, 0.2))
    * min(0.2 * @scale / setting.pixel_size, 0.6)

  // Each drop is a lens, which gathers the light from above into a spot near its bottom.
  lens = 0.55 + exp(-((offset / blurred - vec2(0, -0.35)).length_squared() * 4)) * 1.3
  sparkle = 1 + saturate(sin(setting.time * (0.5 + luck) + luck * 700)).powi(24) * 2.5
  from_lamp = place.along * @beads
  light = @lamp * (0.1 / (1 + from_lamp * 0.16))
    + rgb(0.025, 0.09, 0.17) * sqrt(max(place.nearby_light, 0))
    + rgb(0.016, 0.026, 0.05)
  light.mix(clouded, @cloud * 0.8) * (drop * lens * sparkle + silk * (1 - drop)) * @strength
}
