// The same cave and the same presses always give the same world. These figures were read from the
// program, so they notice any change to it, even in the order that the dice are thrown. The page
// numbers glowworms from 1, and these ids are from 0.
import shading { vec2 }
import ./caves { cave_after, count_at, larvae_in, run }
import ./glowworm { Stage }
import ./helpers { spot }
import ./world { World }

fn counts_of(world: World, stages: [Stage]) -> List<Int> {
  stages.map(stage => count_at(world, stage))
}

// The midges that have been eaten, those of them that were stolen, and the sum of the reserves.
fn takings_of(world: World) -> (Int, Int, Int) {
  worms = world.colony.worms
  (
    worms.sum(worm => worm.body.meals),
    world.swarm.stolen_by.values().sum(),
    worms.sum(worm => worm.body.reserve),
  )
}

fn have_hardly_any_escaped(world: World) -> Bool {
  world.colony.escaped * 1000 < world.colony.registered
}

test "cave 7, left alone for ten minutes" {
  set_time_limit(4m)
  world = cave_after(600s)
  expect counts_of(world, [:larva, :pupa, :adult, :egg, :starved]) == [513, 10, 5, 15, 163]
  expect takings_of(world) == (7228, 2567, 240_028)
  expect world.swarm.midges.size == 64 and world.swarm.midges[0].at == vec2(452.72885, 332.38116)
  expect have_hardly_any_escaped(world)
}

test "cave 3, with a handful each second and a draft each half minute" {
  set_time_limit(4m)
  var world = World(3)
  for second in 0..180 {
    world.release_midges(vec2(F32(397 * second % 1760), F32(131 * second % 500)))
    if second % 30 == 20 { world.send_draft(second % 60 == 20) }
    run(edit world, 1s)
  }

  expect counts_of(world, [:larva, :bred, :starved]) == [700, 140, 0]
  expect larvae_in(world).count(id => world.colony.worms[id].is_waiting_for_room()) == 256
  expect takings_of(world) == (7265, 2443, 491_269)
  expect (world.swarm.midges.size, world.tangles.knots.size) == (179, 432)
  expect have_hardly_any_escaped(world)
}

test "cave 7, with one glowworm after another fed each second" {
  set_time_limit(4m)
  var world = World(7), released = 0
  for second in 0..120 {
    if second == 30 { world.send_draft(true) }
    if world.feed(second) == :released { released += 1 }
    run(edit world, 1s)
  }

  expect released == 119 and world.swarm.midges.size == 137
  expect counts_of(world, [:larva, :pupa, :adult, :egg]) == [420, 7, 3, 6]
  expect takings_of(world) == (1520, 477, 187_466)
}

test "cave 7, with larva 242 fed each second until it pupates" {
  var world = World(7), presses = 0, changes = List<(Int, Stage)>()
  for step in 0..2221 {
    if step % 60 == 0 and world.feed(241) == :released { presses += 1 }
    before = copy world.colony.worms[241].stage()
    world.step()
    worm = world.colony.worms[241]
    if worm.stage() == before { continue }

    changes.push((step + 1, worm.stage()))
    if worm.stage() == :pupa {
      expect (worm.body.meals, worm.body.reserve, worm.body.spent.spilled) == (7, 988, 220)
    }
  }

  expect presses == 8 and changes == [(421, :pupa), (1621, :adult), (2221, :bred)]
  eggs = world.colony.worms[420..]
  expect eggs.all(egg => egg.stage() == :egg and egg.parent == 241)
  expect eggs.map(egg => egg.body.spot) == [spot(575, 65), spot(552, 84), spot(591, 48)]
  expect eggs.map(egg => Int(egg.body.reserve)) == [643, 643, 642]
}
