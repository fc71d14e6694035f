// The colony that the viewer finds on arriving.
import random { Rng }
import shading { noise, smoothstep }
import ./colony { Colony, most_glowworms }
import ./instinct { Nature }
import ./roof { Spot }
import ./space

const elbow_room = 11

// The founders settle in loose patches, which gives the first constellation its shape.
pub fn found_colony(population: Size, edit dice: Rng) -> Colony {
  require population <= most_glowworms

  claim result.worms.size == population and result.founders == population and result.registered == 0

  var colony = Colony()
  pattern = space.random_pair(dice.below(1_000_000)) * 100
  while colony.worms.size < population {
    spot = Spot.at(dice.below(roof.cave_width), dice.below(roof.water_level)) else continue
    at = space.place_of(spot)
    richness = smoothstep(0.35, 0.8, noise(at / 130 + pattern))
    if not dice.chance((0.05 + richness) * 0.42 / space.scale_at(at)) { continue }
    if colony.worms.any(worm => worm.body.spot.distance_to(spot) < elbow_room) { continue }

    yolk = 200 + dice.below(250) + (richness * F32(dice.below(500))).to_int_clamped(0, 500)
    nature = Nature.all[dice.below(Nature.all.size)]
    colony.settle(spot, yolk, nature, waited: dice.below(25))
  }

  colony
}
