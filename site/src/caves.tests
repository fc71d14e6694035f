// Helpers and fixtures for tests that run a whole cave, without a page.
import random
import shading { Vec2 }
import ./body { Energy }
import ./colony { Colony }
import ./glowworm { Stage }
import ./helpers { fatten }
import ./space { steps_per_second }
import ./swarm { Swarm }
import ./world { World, edit_parts }

// Runs a cave for this much of its own time, to the nearest step.
pub fn run(edit world: World, time: Duration) {
  for _ in 0..(time.ms() * steps_per_second + 500) / 1000 { world.step() }
}

pub fn cave_after(time: Duration, cave: Int = 7) -> World {
  var world = World(cave)
  run(edit world, time)
  world
}

pub fn count_at(world: World, stage: Stage) -> Int {
  world.colony.worms.count(worm => worm.stage() == stage)
}

pub fn larvae_in(world: World) -> List<Size> {
  world.colony.living.keys().filter(id => world.colony.worms[id].stage() == :larva)
}

pub fn dark_in(world: World) -> List<Size> {
  larvae_in(world).filter(id => world.colony.worms[id].body.lamp == 0)
}

pub fn shining_in(world: World) -> List<Size> {
  larvae_in(world).filter(id => world.colony.worms[id].body.lamp > 0)
}

// Those at a stage that have finished fading in, and have no other near enough to hide them.
pub fn plain_to_see(world: World, stage: Stage) -> List<Size> {
  found = world.seen.filter(id => {
    star = world.stars[id]
    star.stage == stage
      and world.colony.worms[id].life is :egg(age) | :pupa(age) | :adult(age, _)
      and age >= 2
      and world.seen.count(other => (world.stars[other].at - star.at).length() < 16) == 1
  })

  expect not found.is_empty()
  found
}

// ## Fixtures

// A midge that starts at this very place, which needn't be in the cave.
pub fn add_stray(edit world: World, at: Vec2) {
  edit_parts(
    edit world,
    (edit colony, edit swarm, edit _) => swarm.add(edit colony, at, Vec2.zero()),
  )
}

pub fn with_other_dice(take world: World, seed: u64) -> World {
  edit_parts(edit world, (edit _, edit _, edit dice) => { dice = random.new(seed) })
  world
}

// Cave 1 with no midges, once each larva has lit its lamp from a reserve of this size.
pub fn world_fed_to(reserve: Energy) -> World {
  var world = World(1)
  edit_parts(edit world, (edit colony, edit swarm, edit dice) => {
    var fed = Colony()
    for id, worm in colony.worms {
      fed.settle(worm.body.spot, reserve, worm.memory.nature)
      fed.live(id, edit dice)
    }

    (colony, swarm) = (fed, Swarm())
  })

  world
}

pub fn grow_up(edit world: World, id: Size) {
  edit_parts(edit world, (edit colony, edit _, edit _) => fatten(edit colony, id))
}

// Cave 7, in the step when its larva nearest to a place has pupated, with a reserve of 990.
pub fn with_pupa_near(at: Vec2) -> (World, Size) {
  var world = World(7)
  id = world.seen.min_by(id => (world.stars[id].at - at).length()) else panic("there are no larvae")

  // It's fed in the last step before its turn.
  for _ in 0..(id + 59) % 60 { world.step() }
  grow_up(edit world, id)
  world.step()
  (world, id)
}
