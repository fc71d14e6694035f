// Helpers and fixtures for tests that run a whole cave, without a page.
import ./glowworm { Stage }
import ./space { steps_per_second }
import ./world { World }

// Runs a cave for this much of its own time, to the nearest step.
pub fn run(edit world: World, time: Duration) {
  for _ in 0..(time.ms() * steps_per_second + 500) / 1000 { world.step() }
}

pub fn cave_after(time: Duration, cave: Int = 7) -> World {
  var world = World(cave)
  run(edit world, time)
  world
}

pub fn count_at(world: World, stage: Stage) -> Int {
  world.colony.worms.count(worm => worm.stage == stage)
}

pub fn larvae_in(world: World) -> List<Size> {
  world.colony.living.keys().filter(id => world.colony.worms[id].stage == :larva)
}

pub fn dark_in(world: World) -> List<Size> {
  larvae_in(world).filter(id => world.colony.worms[id].body.lamp == 0)
}

pub fn shining_in(world: World) -> List<Size> {
  larvae_in(world).filter(id => world.colony.worms[id].body.lamp > 0)
}
