// How whole colonies fare over minutes, left alone or fed.
import shading { Vec2, vec2 }
import ./caves { count_at, dark_in, larvae_in, run, shining_in, world_fed_to }
import ./instinct
import ./space { place_of }
import ./world { World, population }

test "left to itself, the colony stays mostly alight, and every way of living goes on" {
  set_time_limit(4m)
  var world = World(2)
  run(edit world, 300s)
  worms = larvae_in(world).map(id => world.colony.worms[id])
  expect 5 < dark_in(world).size < population / 4
  for mood in instinct.Mood.all { expect worms.any(worm => worm.mood() == mood) }

  // The lines along the arch mustn't take every midge from the larvae overhead.
  overhead = worms.filter(worm => worm.body.spot.y < 120)
  expect overhead.count(worm => worm.body.lamp > 0) * 2 > overhead.size
  expect world.swarm.midges.size == world.colony.flying.size > 20
}

// The fewest lamps that are lit at any whole second, as the world runs.
fn fewest_lit(edit world: World, seconds: Int) -> Int {
  var fewest = population
  for _ in 0..seconds {
    run(edit world, 1s)
    fewest = min(fewest, shining_in(world).size)
  }

  fewest
}

test "other caves stay three quarters alight for five minutes too, and some larvae starve in each" {
  set_time_limit(4m)
  var world = World(each(0, 4, 7, 17, 999_999, -1))
  expect population * 3 / 4 < fewest_lit(edit world, 300) < population - 20
}

// These were among the darkest of caves 0 to 23, before larvae could breed.
test "a colony doesn't dwindle away over half an hour" {
  set_time_limit(10m)
  var world = World(each(4, 17))
  expect fewest_lit(edit world, 30 * 60) > population * 2 / 3
}

test "left alone for ten minutes, a cave keeps 300 shining while many pupate and many starve" {
  set_time_limit(4m)
  var world = World(each(1, 2, 3))
  for _ in 0..10 {
    run(edit world, 60s)
    expect shining_in(world).size >= 300
  }

  expect world.colony.worms.count(worm => worm.stage() is :pupa | :adult | :bred) >= 80
  expect count_at(world, :starved) >= 60
}

test "cave 7 keeps 300 shining for half an hour" {
  set_time_limit(10m)
  var world = World(7)
  for _ in 0..30 {
    run(edit world, 60s)
    expect shining_in(world).size >= 300
  }
}

fn larvae_near(world: World, at: Vec2) -> Int {
  larvae_in(world).count(id => (place_of(world.colony.worms[id].body.spot) - at).length() <= 150)
}

test "a patch that's fed for five minutes has twice as many larvae as it would have had" {
  set_time_limit(4m)
  patch = vec2(1330, 90)
  var fed = World(7), unfed = World(7)
  for _ in 0..30 {
    fed.release_midges(patch)
    run(edit fed, 10s)
  }

  run(edit fed, 60s)
  run(edit unfed, 360s)
  expect larvae_near(fed, patch) >= larvae_near(unfed, patch) * 2 > 0
}

test "in a colony that has gone wholly dark, stray midges relight some, and the rest fade away" {
  set_time_limit(4m)
  var world = world_fed_to(0)
  run(edit world, 58s)
  expect world.colony.living.size == population

  run(edit world, 4s)
  for id, worm in world.colony.worms {
    is_fed = worm.body.meals > 0
    expect (worm.stage() == :starved) == not is_fed
    expect world.seen.has(id) == is_fed
    expect world.silk.threads.count(hanging => hanging.line.owner == id)
      == if is_fed { 3 } else { 0 }
  }

  expect fewest_lit(edit world, 30) > population / 4
}
