import ./caves { dark_in, larvae_in, run, shining_in }
import ./helpers { live_out }
import ./instinct
import ./larva

// Only this file may write a world's fields, so the fixtures in caves.tests come through here.
pub fn edit_parts(edit world: World, change: fn(edit Colony, edit Swarm, edit Rng)) {
  change(edit world.colony, edit world.swarm, edit world.dice)
}

test "every larva pays for its light once a second" {
  var world = World(1)
  before = world.colony
  run(edit world, 1s)
  for id, worm in world.colony.worms {
    was = before.worms[id].body
    expect worm.body.spent.light == was.spent.light + was.lamp
  }
}

test "a star keeps up with its larva as it creeps" {
  var world = World(1)
  run(edit world, 10s)
  expect world.colony.worms.any(worm => worm.body.spent.crawling > 30)
  for id, star in world.stars {
    expect (star.at - space.place_of(world.colony.worms[id].body.spot)).length() < 10
  }
}

test "each star glows as its lamp does, and each thread hangs from its larva with its beads" {
  set_time_limit(4m)
  var world = World(1)
  run(edit world, each(20s, 300s))

  // The picture lags the accounts, so the larvae are held still while it catches up.
  for _ in 0..8 * steps_per_second {
    for id, edit star in world.stars { star.follow(world.colony.worms[id], world.air) }
    world.move_silk()
  }

  expect world.silk.threads.size == larvae_in(world).size * 3
  for id, worm in world.colony.worms {
    expect (world.stars[id].glow - F32(worm.body.lamp)).abs() < 0.01
    if worm.stage != :larva { continue }

    spot = space.place_of(worm.body.spot)
    for number in 0..3 {
      hanging = world.silk.thread(colony.LineId { owner: id, number })
      beads = (hanging.now.tip - hanging.now.anchor).length() / (4.4 * space.scale_at(spot))
      expect hanging.line.owner == id and (hanging.now.anchor - spot).length() < 17
      expect (beads - F32(worm.body.lines[number])).abs() < 0.2
    }
  }
}

test "an empty larva's star fades to nothing" {
  var world = world_fed_to(0)
  run(edit world, 4s)
  for id, star in world.stars {
    expect (star.glow < 0.01) == (world.colony.worms[id].body.lamp == 0)
  }
}

test "left to itself, the colony stays mostly alight, and every way of living goes on" {
  set_time_limit(4m)
  var world = World(2)
  run(edit world, 300s)
  worms = larvae_in(world).map(id => world.colony.worms[id])
  expect 5 < dark_in(world).size < population / 4
  for mood in instinct.Mood.all { expect worms.any(worm => worm.mood() == mood) }

  // The lines along the arch mustn't take every midge from the larvae overhead.
  overhead = worms.filter(worm => worm.body.spot.y < 120)
  expect overhead.count(worm => worm.body.lamp > 0) * 2 > overhead.size
  expect world.swarm.midges.size == world.colony.flying.size > 20
}

// The fewest lamps that are lit at any whole second, as the world runs.
fn World.fewest_lit(edit self, seconds: Int) -> Int {
  var fewest = population
  for _ in 0..seconds {
    run(edit self, 1s)
    fewest = min(fewest, shining_in(self).size)
  }

  fewest
}

test "other caves stay three quarters alight for five minutes too, and some larvae starve in each" {
  set_time_limit(4m)
  var world = World(each(0, 4, 7, 17, 999_999, -1))
  expect population * 3 / 4 < world.fewest_lit(300) < population - 20
}

// These were among the darkest of caves 0 to 23, before larvae could breed.
test "a colony doesn't dwindle away over half an hour" {
  set_time_limit(10m)
  var world = World(each(4, 17))
  expect world.fewest_lit(30 * 60) > population * 2 / 3
}

test "in a colony that has gone wholly dark, stray midges relight some, and the rest fade away" {
  set_time_limit(4m)
  var world = world_fed_to(0)
  run(edit world, 58s)
  expect world.colony.living.size == population

  run(edit world, 4s)
  for id, worm in world.colony.worms {
    is_fed = worm.body.meals > 0
    expect (worm.stage == :starved) == not is_fed
    expect world.seen.has(id) == is_fed
    expect world.silk.threads.count(hanging => hanging.line.owner == id)
      == if is_fed { 3 } else { 0 }
  }

  expect world.fewest_lit(30) > population / 4
}

// The same cave, once each larva has lit its lamp from a reserve of this size.
fn world_fed_to(reserve: larva.Energy) -> World {
  var world = World(1), fed = Colony()
  for id, worm in world.colony.worms {
    fed.settle(worm.body.spot, reserve, worm.memory.nature)
    fed.live(id, edit world.dice)
  }

  (world.colony, world.swarm) = (fed, Swarm())
  world
}

// How many midges hatch in 100 seconds, if the colony and the tide of the hatch stand still.
fn hatch_of(world: World) -> Int {
  var still = world
  for _ in 0..100 * steps_per_second {
    still.hatch()
    for flier in still.swarm.midges { still.colony.let_escape(flier.id) }
    still.swarm = Swarm()
  }

  still.colony.hatched
}

test "each unit of the average lamp calls up one more midge a second" {
  for (reserve, lamp, expected) in [(0, 0, 680), (400, 3, 980), (1000, 6, 1280)] {
    world = world_fed_to(reserve)
    expect world.colony.worms.all(worm => worm.body.lamp == lamp)
    expect (hatch_of(world) - expected).abs() < 100
  }
}

test "as the world runs, more midges rise under a bright colony than under a dark one" {
  var bright = world_fed_to(1000), dark = world_fed_to(0)
  run(edit bright, 15s)
  run(edit dark, 15s)
  expect bright.colony.hatched > dark.colony.hatched * 3 / 2 > 100
}

test "the world's hatch swells and ebbs as its time passes" {
  var world = world_fed_to(0)
  world.steps = 22 * steps_per_second
  swollen = hatch_of(world)
  world.steps = 67 * steps_per_second
  expect swollen > hatch_of(world) * 2
}

test "the cave sends a mild draft of its own every 75 seconds, from each side in turn" {
  var world = World(1)
  for (second, speed) in [(37, 95.0), (112, -95.0)] {
    (world.steps, world.air) = (second * steps_per_second, Air())
    run(edit world, 1s)
    expect world.air.gusts.map(gust => F64(gust.velocity.x)) == [speed, speed, speed]
  }
}

test "the viewer's drafts and puffs blow the way that they're sent" {
  is_rightward = each(true, false)
  way: F32 = if is_rightward { 1 } else { -1 }
  var swept = World(1), puffed = World(1)
  swept.send_draft(is_rightward)
  run(edit swept, 3s)
  expect swept.air.wind_at(vec2(880 + way * 60, 90)).x * way > 300

  puffed.puff(vec2(400, 200), vec2(way * 300, 0))
  expect puffed.air.wind_at(vec2(400, 200)).x * way > 290
}

fn World.beads(self) -> Int { @colony.worms.sum(worm => worm.body.lines.sum()) }

test "still air tangles nothing" {
  var world = World(1)
  run(edit world, 20s)
  expect world.tangles.knots.is_empty() and world.tangles.scraps.is_empty()
}

test "a draft knots neighbors' lines together, and they lose them to the river" {
  var blown = World(1), calm = World(1)
  blown.send_draft(true)
  run(edit blown, 8s)
  expect blown.tangles.knots.size > 60
  for knot in blown.tangles.knots {
    expect knot.caught.owner != knot.holder.owner
    held_at = blown.silk.thread(knot.holder).now.point(knot.along)
    expect (blown.silk.thread(knot.caught).now.tip - held_at).length() < 15
  }

  run(edit blown, 12s)
  run(edit calm, 20s)
  expect blown.beads() < calm.beads() - 300 and not blown.tangles.scraps.is_empty()

  run(edit blown, 17s)
  expect blown.tangles.knots.is_empty() and blown.tangles.scraps.is_empty()
}

// What a handful does in five seconds for a cave's darkest patch, which had `dark` dark larvae.
// `relit` is how many more are alight there than in the same cave left unfed.
data Feeding { dark: Int, relit: Int, largest_share: Int }

fn feed_darkest_patch(seed: Int) -> Feeding {
  var before = World(seed)
  run(edit before, 200s)
  darkest = dark_in(before)
      .sorted()
      .map(id => space.place_of(before.colony.worms[id].body.spot))
      .max_by(at => before.dark_near(at))
    else panic("none is dark")

  var fed = copy before, unfed = copy before
  fed.release_midges(darkest + vec2(0, 30))
  run(edit fed, 5s)
  run(edit unfed, 5s)
  Feeding {
    dark: before.dark_near(darkest),
    relit: unfed.dark_near(darkest) - fed.dark_near(darkest),
    largest_share: fed.largest_share_since(before),
  }
}

test "midges that are released among dark larvae light them again" {
  set_time_limit(10m)
  patches = List.filled_by(20, k => feed_darkest_patch(k + 1))
  expect patches.filter(patch => patch.dark >= 8 and patch.relit < 3) == []
  expect patches.sum(patch => patch.relit) * 2 >= patches.sum(patch => patch.dark) > 90
  expect patches.filter(patch => patch.largest_share > 8) == []
}

// The most midges that any one larva has eaten since the world was as it is in `before`.
fn World.largest_share_since(self, before: World) -> Int {
  List
      .filled_by(
        before.colony.worms.size,
        id => Int(@colony.worms[id].body.meals) - before.colony.worms[id].body.meals,
      )
      .max()
    else panic("there are no larvae")
}

test "a handful that's released right by a line isn't all swallowed by its owner" {
  set_time_limit(4m)
  var before = World(1)
  run(edit before, 200s)
  var fed = copy before
  fed.release_midges(vec2(1619, 482))
  run(edit fed, 1s)
  expect fed.largest_share_since(before) <= 8
}

// Given longer, a lit larva that has much of the patch to itself fairly draws in more.
test "wherever a handful is released, no larva snaps up over a third of it in half a second" {
  set_time_limit(4m)
  seed = each(1, 7)
  var before = World(seed), hand = random.new(seed)
  run(edit before, 60s)
  for _ in 0..100 {
    line = before.silk.threads[hand.below(before.silk.threads.size)].now
    var fed = copy before
    fed.release_midges(line.point(F32(hand.float())) + vec2(F32(hand.between(-3, 3)), 0))
    run(edit fed, 500ms)
    expect fed.largest_share_since(before) <= 8
  }
}

fn is_in_cave(at: Vec2) -> Bool { 0 <= at.x <= 1760 and 0 <= at.y <= 1000 }

// Where the midges of a handful start.
fn World.scatter_from(edit self, at: Vec2) -> List<Vec2> {
  flying = copy @swarm.midges.size
  @release_midges(at)
  @swarm.midges[flying..].map(flier => flier.at)
}

test "a handful at a corner of the cave is 24 midges, and all start inside it" {
  var world = World(1)
  for corner in [vec2(0, 0), vec2(1760, 0), vec2(0, 1000), vec2(1760, 1000)] {
    places = world.scatter_from(corner)
    expect places.size == 24 and places.all(is_in_cave)
  }
}

// A wide window shows bare rock beyond the cave's sides, and that can be tapped too.
test "a handful starts inside the cave, spread over the 70 around the nearest place to the tap" {
  var hand = random.new(1)
  fresh = World(1)
  for _ in 0..300 {
    var world = World { ..fresh, dice: random.new(hand.next()) }
    at = vec2(F32(hand.between(-280, 2040)), F32(hand.between(-10, 1010)))
    center = at.max(vec2(0, 0)).min(vec2(1760, 1000))
    places = world.scatter_from(at)
    expect places.size == 24 and places.all(is_in_cave)
    expect places.all(place => (place - center).length() <= 70)

    // No part of the patch is left out.
    for probe in List
        .filled_by(8, k => center + direction(F32(k) * 0.785) * 55)
        .filter(is_in_cave) {
      expect places.any(place => (place - probe).length() < 25)
    }
  }
}

fn World.dark_near(self, at: Vec2) -> Int {
  dark_in(self).count(id => (space.place_of(@colony.worms[id].body.spot) - at).length() < 70)
}

test "a viewer who never stops tapping and waving breaks nothing" {
  set_time_limit(4m)
  var world = World(3), hand = random.new(3)
  for step in 0..20 * steps_per_second {
    // A drag can go on outside the window.
    at = vec2(F32(hand.between(-300, 2100)), F32(hand.between(-300, 1300)))
    world.puff(at, direction(F32(hand.below(7))) * F32(hand.below(5000)))
    if step % 5 == 0 { world.release_midges(at) }
    if step % 200 == 0 { world.send_draft(step % 400 == 0) }
    world.step()
  }

  expect world.swarm.midges.size == world.colony.flying.size <= swarm.most_midges
  expect world.swarm.midges.all(flier => flier.at.is_finite())
  for hanging in world.silk.threads {
    expect (hanging.now.tip - hanging.now.anchor).length() <= hanging.length + 0.01
  }
}

// The meals and the thefts of the larvae near a place in 40 seconds, if they all show this glow.
fn takings_at(center: Vec2, glow: F32) -> (Int, Int) {
  var world = World(1)
  members =
    List.filled_by(population, id => id).filter(id => (world.stars[id].at - center).length() < 100)
  for _ in 0..40 * steps_per_second {
    for id in members { world.stars[id].glow = glow }
    world.step()
  }

  (
    members.sum(id => world.colony.worms[id].body.meals),
    members.sum(id => world.swarm.stolen_by.get(id) else 0),
  )
}

test "among all the others, a cluster catches more the brighter it is, and steals much of it" {
  set_time_limit(4m)
  center = each(vec2(880, 200), vec2(1300, 350))
  (dim, _) = takings_at(center, glow: 1)
  (bright, stolen) = takings_at(center, glow: 12)
  expect bright > dim * 2 > 0 and stolen > bright / 4
}

test "the world goes on when its colony has died out" {
  var world = World(1)
  world.send_draft(true)
  run(edit world, 4s)
  expect not world.tangles.knots.is_empty() and not world.swarm.morsels.is_empty()

  for id in 0..population { live_out(edit world.colony, id, edit world.dice) }
  world.release_midges(vec2(880, 200))
  world.send_draft(false)
  run(edit world, 40s)
  expect world.seen.is_empty() and world.silk.threads.is_empty()
  expect world.tangles.knots.is_empty() and world.tangles.scraps.is_empty()
  expect world.colony.escaped > 100 and not world.swarm.midges.is_empty()
}
