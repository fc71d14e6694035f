// The life cycle, in whole caves.
import shading { Vec2, vec2 }
import ./glowworm { Glowworm, Stage }
import ./space { place_of, steps_per_second }
import ./world { World, with_pupa_near }

fn stages_of(world: World, ids: [Int]) -> List<Stage> {
  ids.map(id => world.colony.worms[id].stage)
}

// Runs for this many seconds, during which these glowworms change stage only in the last step.
fn run_to_change(edit world: World, seconds: Int, ids: [Int]) {
  before = stages_of(world, ids)
  for _ in 0..seconds * steps_per_second {
    expect stages_of(world, ids) == before
    world.step()
  }
}

fn threads_of(world: World, id: Int) -> Int {
  world.silk.threads.count(hanging => hanging.line.owner == id)
}

test "a pupa is an adult in 20 seconds and lays in 10 more, and its eggs hatch in 15" {
  var (world, id) = with_pupa_near(vec2(880, 200))
  hung_at = place_of(world.colony.worms[id].body.spot)
  expect stages_of(world, [id]) == [:pupa] and world.colony.worms[id].body.reserve == 990
  expect threads_of(world, id) == 0

  run_to_change(edit world, 20, [id])
  expect stages_of(world, [id]) == [:adult] and world.colony.worms[id].body.reserve == 930

  run_to_change(edit world, 10, [id])
  eggs = [420, 421, 422]
  expect stages_of(world, [id]) == [:bred] and world.colony.worms[id].first_egg == 420
  expect stages_of(world, eggs) == [:egg, :egg, :egg]
  for egg in eggs {
    expect (world.stars[egg].at - hung_at).length() <= 140 and threads_of(world, egg) == 0
  }

  run_to_change(edit world, 15, eggs)
  expect stages_of(world, eggs) == [:larva, :larva, :larva]
  expect eggs.map(egg => Int(world.colony.worms[egg].body.reserve)) == [644, 643, 643]
  expect eggs.all(egg => world.colony.worms[egg].parent == id and threads_of(world, egg) == 3)
}
