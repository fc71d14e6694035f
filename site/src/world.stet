// Everything that lives and moves in the cave. Nothing here draws, so tests can run it for minutes.
import random { Rng }
import ./air { Air }
import ./colony { Colony }
import ./founding
import ./silk { Silk }
import ./space { steps_per_second }
import ./stars { Star }

pub const population = 420

// `stars` has an item for each of the colony's worms, in the same order.
pub type World {
  pub readonly colony: Colony,
  pub readonly stars: List<Star>,
  pub readonly silk: Silk,
  pub readonly air: Air,
  steps: Size = 0,
  dice: Rng,
}

pub fn World.new(seed: Int) -> World {
  var dice = random.new(seed)
  var colony = founding.found_colony(population, edit dice)

  // The larvae have had a little while to light their lamps and let down their lines.
  for _ in 0..20 {
    for id in 0..population { colony.live(id, edit dice) }
  }

  stars = List.filled_by(population, id => Star(id, colony.worms[id]))
  silk = Silk(colony, stars)
  World { colony, stars, silk, air: Air(), dice }
}

pub fn World.seconds(self) -> F64 { F64(@steps) / steps_per_second }

pub fn World.step(edit self) {
  @steps += 1

  // Each larva has its own step in the second, so that they don't all change together.
  for id in @steps % steps_per_second..@stars.size by steps_per_second {
    @colony.live(id, edit @dice)
  }

  for id, edit star in @stars { star.follow(@colony.worms[id]) }
  @air.step()
  @silk.swing(@colony, @stars, @air)
}
