import ./caves { larvae_in, run, world_fed_to }
import ./helpers { live_out }

// Only this file may write a world's fields, so the fixtures in caves.tests come through here.
pub fn edit_parts(edit world: World, change: fn(edit Colony, edit Swarm, edit Rng)) {
  change(edit world.colony, edit world.swarm, edit world.dice)
}

test "every larva pays for its light once a second" {
  var world = World(1)
  before = world.colony
  run(edit world, 1s)
  for id, worm in world.colony.worms {
    was = before.worms[id].body
    expect worm.body.spent.light == was.spent.light + was.lamp
  }
}

test "a star keeps up with its larva as it creeps" {
  var world = World(1)
  run(edit world, 10s)
  expect world.colony.worms.any(worm => worm.body.spent.crawling > 30)
  for id, star in world.stars {
    expect (star.at - space.place_of(world.colony.worms[id].body.spot)).length() < 10
  }
}

test "each star glows as its lamp does, and each thread hangs from its larva with its beads" {
  set_time_limit(4m)
  var world = World(1)
  run(edit world, each(20s, 300s))

  // The picture lags the accounts, so the larvae are held still while it catches up.
  for _ in 0..8 * steps_per_second {
    for id, edit star in world.stars { star.follow(world.colony.worms[id], world.air) }
    world.move_silk()
  }

  expect world.silk.threads.size == larvae_in(world).size * 3
  for id, worm in world.colony.worms {
    expect (world.stars[id].glow - F32(worm.body.lamp)).abs() < 0.01
    if worm.stage() != :larva { continue }

    spot = space.place_of(worm.body.spot)
    for number in 0..3 {
      hanging = world.silk.thread(colony.LineId { owner: id, number })
      beads = (hanging.now.tip - hanging.now.anchor).length() / (4.4 * space.scale_at(spot))
      expect hanging.line.owner == id and (hanging.now.anchor - spot).length() < 17
      expect (beads - F32(worm.body.lines[number])).abs() < 0.2
    }
  }
}

test "an empty larva's star fades to nothing" {
  var world = world_fed_to(0)
  run(edit world, 4s)
  for id, star in world.stars {
    expect (star.glow < 0.01) == (world.colony.worms[id].body.lamp == 0)
  }
}

// How many midges rise in 100 seconds, if the colony and the time stand still.
fn midges_raised_by(world: World) -> Int {
  var still = world
  for _ in 0..100 * steps_per_second {
    still.raise_midge()
    for flier in still.swarm.midges { still.colony.let_escape(flier.id) }
    still.swarm = Swarm()
  }

  still.colony.registered
}

test "each unit of the average lamp calls up one more midge a second" {
  for (reserve, lamp, expected) in [(0, 0, 680), (400, 3, 980), (1000, 6, 1280)] {
    world = world_fed_to(reserve)
    expect world.colony.worms.all(worm => worm.body.lamp == lamp)
    expect (midges_raised_by(world) - expected).abs() < 100
  }
}

test "as the world runs, more midges rise under a bright colony than under a dark one" {
  var bright = world_fed_to(1000), dark = world_fed_to(0)
  run(edit bright, 15s)
  run(edit dark, 15s)
  expect bright.colony.registered > dark.colony.registered * 3 / 2 > 100
}

test "the rise of midges swells and ebbs as the world's time passes" {
  var world = world_fed_to(0)
  world.steps = 22 * steps_per_second
  swollen = midges_raised_by(world)
  world.steps = 67 * steps_per_second
  expect swollen > midges_raised_by(world) * 2
}

test "the cave sends a mild draft of its own every 75 seconds, from each side in turn" {
  var world = World(1)
  for (second, speed) in [(37, 95.0), (112, -95.0)] {
    (world.steps, world.air) = (second * steps_per_second, Air())
    run(edit world, 1s)
    expect world.air.gusts.map(gust => F64(gust.velocity.x)) == [speed, speed, speed]
  }
}

test "a viewer who never stops tapping and waving breaks nothing" {
  set_time_limit(4m)
  var world = World(3), hand = random.new(3)
  for step in 0..20 * steps_per_second {
    // A drag can go on outside the window.
    at = vec2(F32(hand.between(-300, 2100)), F32(hand.between(-300, 1300)))
    world.puff(at, direction(F32(hand.below(7))) * F32(hand.below(5000)))
    if step % 5 == 0 { world.release_midges(at) }
    if step % 200 == 0 { world.send_draft(step % 400 == 0) }
    world.step()
  }

  expect world.swarm.midges.size == world.colony.flying.size <= swarm.most_midges
  expect world.swarm.midges.all(flier => flier.at.is_finite())
  for hanging in world.silk.threads {
    expect (hanging.now.tip - hanging.now.anchor).length() <= hanging.length + 0.01
  }
}

// The meals and the thefts of the larvae near a place in 40 seconds, if they all show this glow.
fn takings_at(center: Vec2, glow: F32) -> (Int, Int) {
  var world = World(1)
  members =
    List.filled_by(population, id => id).filter(id => (world.stars[id].at - center).length() < 100)
  for _ in 0..40 * steps_per_second {
    for id in members { world.stars[id].glow = glow }
    world.step()
  }

  (
    members.sum(id => world.colony.worms[id].body.meals),
    members.sum(id => world.swarm.stolen_by.get(id) else 0),
  )
}

test "among all the others, a cluster catches more the brighter it is, and steals much of it" {
  set_time_limit(4m)
  center = each(vec2(880, 200), vec2(1300, 350))
  (dim, _) = takings_at(center, glow: 1)
  (bright, stolen) = takings_at(center, glow: 12)
  expect bright > dim * 2 > 0 and stolen > bright / 4
}

test "the world goes on when its colony has died out" {
  var world = World(1)
  world.send_draft(true)
  run(edit world, 4s)
  expect not world.tangles.knots.is_empty() and not world.swarm.morsels.is_empty()

  for id in 0..population { live_out(edit world.colony, id, edit world.dice) }
  world.release_midges(vec2(880, 200))
  world.send_draft(false)
  run(edit world, 40s)
  expect world.seen.is_empty() and world.silk.threads.is_empty()
  expect world.tangles.knots.is_empty() and world.scraps.is_empty()
  expect world.colony.escaped > 100 and not world.swarm.midges.is_empty()
}
