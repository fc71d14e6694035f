import ./instinct
import ./larva

fn World.run(edit self, seconds: Int) {
  for _ in 0..seconds * steps_per_second { @step() }
}

test "every larva pays for its light once a second" {
  var world = World(1)
  before = world.colony
  world.run(1)
  for id, worm in world.colony.worms {
    was = before.worms[id].body
    expect worm.body.spent.light == was.spent.light + was.lamp
  }
}

test "a star keeps up with its larva as it creeps" {
  var world = World(1)
  world.run(10)
  expect world.colony.worms.any(worm => worm.body.spent.crawling > 30)
  for id, star in world.stars {
    expect (star.at - space.place_of(world.colony.worms[id].body.spot)).length() < 10
  }
}

test "left to itself, the colony stays mostly alight, and every way of living goes on" {
  set_time_limit(4m)
  var world = World(2)
  world.run(300)
  worms = world.colony.worms
  expect 5 < worms.count(worm => worm.mood() == :dark) < population / 4
  for mood in instinct.Mood.all { expect worms.any(worm => worm.mood() == mood) }

  // The lines along the arch mustn't take every midge from the larvae overhead.
  overhead = worms.filter(worm => worm.body.spot.y < 120)
  expect overhead.count(worm => worm.body.lamp > 0) * 2 > overhead.size
  expect world.swarm.midges.size == world.colony.flying.size > 20
}

// The fewest lamps that are lit at any whole second, as the world runs.
fn World.fewest_lit(edit self, seconds: Int) -> Int {
  var fewest = population
  for _ in 0..seconds {
    @run(1)
    fewest = min(fewest, @colony.worms.count(worm => worm.body.lamp > 0))
  }

  fewest
}

test "other caves stay three quarters alight for five minutes too, and some larvae starve in each" {
  set_time_limit(4m)
  var world = World(each(0, 4, 7, 17, 999_999, -1))
  expect population * 3 / 4 < world.fewest_lit(300) < population - 20
}

// These were among the darkest of caves 0 to 23, and both dip just below three quarters.
test "a colony doesn't dwindle away over half an hour" {
  set_time_limit(10m)
  var world = World(each(4, 17))
  expect world.fewest_lit(30 * 60) > population * 2 / 3
}

test "a colony that has gone wholly dark is relit by stray midges" {
  set_time_limit(4m)
  var world = world_fed_to(0)
  world.run(120)
  expect world.fewest_lit(30) > population / 2
}

// The same cave, once each larva has lit its lamp from a reserve of this size.
fn world_fed_to(reserve: larva.Energy) -> World {
  var world = World(1), fed = Colony()
  for id, worm in world.colony.worms {
    fed.settle(worm.body.spot, reserve, worm.memory.nature)
    fed.live(id, edit world.dice)
  }

  (world.colony, world.swarm) = (fed, Swarm())
  world
}

// How many midges hatch in 100 seconds, if the colony and the tide of the hatch stand still.
fn hatch_of(world: World) -> Int {
  var still = world
  for _ in 0..100 * steps_per_second {
    still.hatch()
    for flier in still.swarm.midges { still.colony.let_escape(flier.id) }
    still.swarm = Swarm()
  }

  still.colony.hatched
}

test "each unit of the average lamp calls up one more midge a second" {
  for (reserve, lamp, expected) in [(0, 0, 680), (400, 3, 980), (1000, 6, 1280)] {
    world = world_fed_to(reserve)
    expect world.colony.worms.all(worm => worm.body.lamp == lamp)
    expect (hatch_of(world) - expected).abs() < 100
  }
}

test "as the world runs, more midges rise under a bright colony than under a dark one" {
  var bright = world_fed_to(1000), dark = world_fed_to(0)
  bright.run(15)
  dark.run(15)
  expect bright.colony.hatched > dark.colony.hatched * 3 / 2 > 100
}

fn World.beads(self) -> Int { @colony.worms.sum(worm => worm.body.lines.sum()) }

test "still air tangles nothing" {
  var world = World(1)
  world.run(20)
  expect world.tangles.knots.is_empty() and world.tangles.scraps.is_empty()
}

test "a draft knots neighbors' lines together, and they lose them to the river" {
  var blown = World(1), calm = World(1)
  blown.send_draft(true)
  blown.run(8)
  expect blown.tangles.knots.size > 60
  for knot in blown.tangles.knots {
    expect knot.caught.owner != knot.holder.owner
    held_at = blown.silk.thread(knot.holder).now.point(knot.along)
    expect (blown.silk.thread(knot.caught).now.tip - held_at).length() < 15
  }

  blown.run(12)
  calm.run(20)
  expect blown.beads() < calm.beads() - 300 and not blown.tangles.scraps.is_empty()

  blown.run(17)
  expect blown.tangles.knots.is_empty() and blown.tangles.scraps.is_empty()
}

test "midges that are released among dark larvae light them again" {
  set_time_limit(4m)
  var world = World(1)
  world.run(200)
  dark = world.stars.filter(star => star.glow < 0.01)
  darkest = dark.max_by(star => dark.count(other => (other.at - star.at).length() < 70))
    else panic("none is dark")
  dark_before = world.dark_near(darkest.at)
  world.release_midges(darkest.at + vec2(0, 30))
  world.run(4)
  expect dark_before >= 5 and world.dark_near(darkest.at) <= dark_before - 3
}

fn World.dark_near(self, at: Vec2) -> Int {
  @colony.worms.count(
    worm => worm.body.lamp == 0 and (space.place_of(worm.body.spot) - at).length() < 70
  )
}

test "a viewer who never stops tapping and waving breaks nothing" {
  set_time_limit(4m)
  var world = World(3), hand = random.new(3)
  for step in 0..20 * steps_per_second {
    // A drag can go on outside the window.
    at = vec2(F32(hand.between(-300, 2100)), F32(hand.between(-300, 1300)))
    world.puff(at, direction(F32(hand.below(7))) * F32(hand.below(5000)))
    if step % 5 == 0 { world.release_midges(at) }
    if step % 200 == 0 { world.send_draft(step % 400 == 0) }
    world.step()
  }

  expect world.swarm.midges.size == world.colony.flying.size <= swarm.most_midges
  expect world.swarm.midges.all(flier => flier.at.is_finite())
  for hanging in world.silk.threads {
    expect (hanging.now.tip - hanging.now.anchor).length() <= hanging.length + 0.01
  }
}
