// The life cycle, in whole caves.
import random
import shading { Vec2, vec2 }
import ./caves { count_at, run, with_pupa_near }
import ./colony { LineId }
import ./glowworm { Glowworm, Stage }
import ./roof { Spot }
import ./space { place_of, steps_per_second }
import ./stars
import ./world { World }

fn stages_of(world: World, ids: [Int]) -> List<Stage> {
  ids.map(id => world.colony.worms[id].stage())
}

// Runs for this many seconds, during which these glowworms change stage only in the last step.
fn run_to_change(edit world: World, seconds: Int, ids: [Int]) {
  before = stages_of(world, ids)
  for _ in 0..seconds * steps_per_second {
    expect stages_of(world, ids) == before
    world.step()
  }
}

fn threads_of(world: World, id: Int) -> Int {
  world.silk.threads.count(hanging => hanging.line.owner == id)
}

test "a pupa is an adult in 20 seconds and lays in 10 more, and its eggs hatch in 15" {
  var (world, id) = with_pupa_near(vec2(880, 200))
  hung_at = place_of(world.colony.worms[id].body.spot)
  expect stages_of(world, [id]) == [:pupa] and world.colony.worms[id].body.reserve == 990
  expect threads_of(world, id) == 0

  run_to_change(edit world, 20, [id])
  expect stages_of(world, [id]) == [:adult] and world.colony.worms[id].body.reserve == 930

  run_to_change(edit world, 10, [id])
  eggs = [420, 421, 422]
  expect world.colony.worms[id].life is :bred(_, 420)
  expect stages_of(world, eggs) == [:egg, :egg, :egg]
  for egg in eggs {
    expect (world.stars[egg].at - hung_at).length() <= 140 and threads_of(world, egg) == 0
  }

  run_to_change(edit world, 15, eggs)
  expect stages_of(world, eggs) == [:larva, :larva, :larva]
  expect eggs.map(egg => Int(world.colony.worms[egg].body.reserve)) == [644, 643, 643]
  expect eggs.all(egg => world.colony.worms[egg].parent == id and threads_of(world, egg) == 3)
}

// Runs until an adult has laid, and returns where it settled. It's seen to fly all the way there.
fn follow_flight(edit world: World, id: Size, stir: fn(edit World)) -> Vec2 {
  while world.colony.worms[id].stage().is_alive {
    stir(edit world)
    was_at = copy world.stars[id].at
    world.step()
    at = world.stars[id].at
    expect (at - was_at).length() < 8 and 0 < at.x < 1760 and 0 < at.y < 1000
  }

  :bred(nest, _) = world.colony.worms[id].life else panic("it laid none")
  eggs = world.colony.worms.filter(egg => egg.parent == id)
  expect eggs.size == 3 and eggs.all(egg => distance(egg.body.spot, nest) <= 40)
  expect (world.stars[id].at - place_of(nest)).length() < 1
  place_of(nest)
}

fn goal_of(world: World, id: Size) -> Vec2 {
  :adult(_, goal) = world.colony.worms[id].life else panic("it isn't an adult")
  place_of(goal)
}

fn distance(from: Spot, to: Spot) -> F32 { (place_of(to) - place_of(from)).length() }

test "a draft carries an adult downwind, by up to 300" {
  (is_rightward, way) = each((true, F32(1)), (false, F32(-1)))
  var (calm, id) = with_pupa_near(vec2(880, each(60, 200, 370)))
  run(edit calm, 20s)
  hung_at = place_of(calm.colony.worms[id].body.spot)
  var blown = copy calm
  blown.send_draft(is_rightward)

  (calm_nest, blown_nest) =
    (follow_flight(edit calm, id, (edit _) => {}), follow_flight(edit blown, id, (edit _) => {}))
  expect (calm_nest - hung_at).length() <= 100
  expect 200 < (blown_nest.x - calm_nest.x) * way <= 300 and (blown_nest - hung_at).length() <= 400
}

test "however hard and long the viewer blows, an adult is carried only 300" {
  var (world, id) = with_pupa_near(vec2(880, 200))
  run(edit world, 20s)
  goal = goal_of(world, id)
  nest =
    follow_flight(edit world, id, (edit cave) => cave.puff(copy cave.stars[id].at, vec2(900, 0)))
  expect (nest - goal - vec2(300, 0)).length() <= 1
}

test "an adult that's blown against the right wall still lays three eggs on the roof" {
  var (world, id) = with_pupa_near(vec2(1736, 200))
  run(edit world, 20s)
  goal = goal_of(world, id)
  world.send_draft(true)
  expect follow_flight(edit world, id, (edit _) => {}) == vec2(1736, goal.y)
}

test "an adult that's blown down over the river comes back to the edge of the roof" {
  var (world, id) = with_pupa_near(vec2(880, 396))
  run(edit world, 20s)
  nest =
    follow_flight(edit world, id, (edit cave) => cave.puff(copy cave.stars[id].at, vec2(0, 400)))
  expect 396 <= nest.y < 405
}

// What's drawn, and what can catch, is kept apart from the colony's accounts, and has to agree.
fn check_scene(world: World) {
  worms = world.colony.worms
  ids = List.filled_by(worms.size, id => Size(id))
  larvae = ids.filter(id => worms[id].stage() == :larva)
  expect world.silk.threads.map(hanging => hanging.line)
    == larvae.flat_map(owner => [0, 1, 2].map(number => LineId { owner, number }))
  expect world.seen.filter(id => worms[id].stage().is_alive)
    == ids.filter(id => worms[id].stage().is_alive)
  expect world.seen.size < world.colony.living.size + 50
  expect world.seen.all(id => world.stars[id].stage == worms[id].stage())
}

test "feeding one side without end fills the cave as the other starves, and all is accounted for" {
  set_time_limit(10m)
  var world = World(5), hand = random.new(5), seconds_full = 0
  endowment = world.colony.worms.sum(worm => worm.body.yolk)
  for second in 0..240 {
    for _ in 0..4 {
      world.release_midges(vec2(F32(hand.below(800)), F32(hand.below(500))))
    }

    if second % 20 == 0 { world.send_draft(second % 40 == 0) }
    run(edit world, 1s)
    check_scene(world)
    expect world.colony.living.size <= 700
    if world.colony.places_taken >= 699 { seconds_full += 1 }
  }

  expect seconds_full > 60 and count_at(world, :starved) > 0
  expect endowment
      + 260 * (world.colony.registered - world.colony.flying.size - world.colony.escaped)
    == world.colony.worms.map(worm => worm.body).sum(body => {
      body.reserve
        + body.growth
        + body.spent.light
        + body.spent.silk
        + body.spent.crawling
        + body.spent.spilled
        + body.spent.lost
    })
}

fn strengths_of(world: World, id: Int) -> List<F32> {
  forms = world.stars.get(id)?.forms else stars.Forms {}
  [forms.egg, forms.larva, forms.pupa, forms.adult]
}

test "each stage fades into the next, an egg fades in, and the dead fade away" {
  var (world, id) = with_pupa_near(vec2(880, 200))
  for (seconds, parent, young) in [
    (19, [0, 0, 1, 0], [0, 0, 0, 0]),
    (10, [0, 0, 0, 1], [0, 0, 0, 0]),
    (3, [0, 0, 0, 0], [1, 0, 0, 0]),
    (15, [0, 0, 0, 0], [0, 1, 0, 0]),
  ] {
    for _ in 0..seconds * steps_per_second {
      before = strengths_of(world, id) + strengths_of(world, 420)
      world.step()
      for form, strength in strengths_of(world, id) + strengths_of(world, 420) {
        expect (strength - before[form]).abs() < 0.02
      }
    }

    expect strengths_of(world, id) == parent.map(whole => F32(whole))
    expect strengths_of(world, 420) == young.map(whole => F32(whole))
  }

  expect not world.seen.has(id)
}
