// Where a handful of midges starts, and whom it feeds.
import random
import shading { Vec2, direction, vec2 }
import ./caves { cave_after, dark_in, run, with_other_dice }
import ./space
import ./world { World }

fn is_in_cave(at: Vec2) -> Bool { 0 <= at.x <= 1760 and 0 <= at.y <= 1000 }

// Where the midges of a handful start.
fn scatter_from(edit world: World, at: Vec2) -> List<Vec2> {
  flying = copy world.swarm.midges.size
  world.release_midges(at)
  world.swarm.midges[flying..].map(flier => flier.at)
}

test "a handful at a corner of the cave is 24 midges, and all start inside it" {
  var world = World(1)
  for corner in [vec2(0, 0), vec2(1760, 0), vec2(0, 1000), vec2(1760, 1000)] {
    places = scatter_from(edit world, corner)
    expect places.size == 24 and places.all(is_in_cave)
  }
}

// A wide window shows bare rock beyond the cave's sides, and that can be tapped too.
test "a handful starts inside the cave, spread over the 70 around the nearest place to the tap" {
  var hand = random.new(1)
  fresh = World(1)
  for _ in 0..300 {
    var world = with_other_dice(fresh, seed: hand.next())
    at = vec2(F32(hand.between(-280, 2040)), F32(hand.between(-10, 1010)))
    center = at.max(vec2(0, 0)).min(vec2(1760, 1000))
    places = scatter_from(edit world, at)
    expect places.size == 24 and places.all(is_in_cave)
    expect places.all(place => (place - center).length() <= 70)

    // No part of the patch is left out.
    for probe in List
        .filled_by(8, k => center + direction(F32(k) * 0.785) * 55)
        .filter(is_in_cave) {
      expect places.any(place => (place - probe).length() < 25)
    }
  }
}

// The most midges that any one larva has eaten since the world was as it is in `before`.
fn largest_share_since(world: World, before: World) -> Int {
  List
      .filled_by(
        before.colony.worms.size,
        id => Int(world.colony.worms[id].body.meals) - before.colony.worms[id].body.meals,
      )
      .max()
    else panic("there are no larvae")
}

test "a handful that's released right by a line isn't all swallowed by its owner" {
  set_time_limit(4m)
  before = cave_after(200s, cave: 1)
  var fed = copy before
  fed.release_midges(vec2(1619, 482))
  run(edit fed, 1s)
  expect largest_share_since(fed, before) <= 8
}

// Given longer, a lit larva that has much of the patch to itself fairly draws in more.
test "wherever a handful is released, no larva snaps up over a third of it in half a second" {
  set_time_limit(4m)
  seed = each(1, 7)
  before = cave_after(60s, cave: seed)
  var hand = random.new(seed)
  for _ in 0..100 {
    line = before.silk.threads[hand.below(before.silk.threads.size)].now
    var fed = copy before
    fed.release_midges(line.point(F32(hand.float())) + vec2(F32(hand.between(-3, 3)), 0))
    run(edit fed, 500ms)
    expect largest_share_since(fed, before) <= 8
  }
}

fn dark_near(world: World, at: Vec2) -> Int {
  dark_in(world).count(id => (space.place_of(world.colony.worms[id].body.spot) - at).length() < 70)
}

// What a handful does in five seconds for a cave's darkest patch, which had `dark` dark larvae.
// `relit` is how many more are alight there than in the same cave left unfed.
data Relighting { dark: Int, relit: Int, largest_share: Int }

fn feed_darkest_patch(seed: Int) -> Relighting {
  before = cave_after(200s, cave: seed)
  darkest = dark_in(before)
      .sorted()
      .map(id => space.place_of(before.colony.worms[id].body.spot))
      .max_by(at => dark_near(before, at))
    else panic("none is dark")

  var fed = copy before, unfed = copy before
  fed.release_midges(darkest + vec2(0, 30))
  run(edit fed, 5s)
  run(edit unfed, 5s)
  Relighting {
    dark: dark_near(before, darkest),
    relit: dark_near(unfed, darkest) - dark_near(fed, darkest),
    largest_share: largest_share_since(fed, before),
  }
}

test "midges that are released among dark larvae light them again" {
  set_time_limit(10m)
  patches = List.filled_by(20, k => feed_darkest_patch(k + 1))
  expect patches.filter(patch => patch.dark >= 8 and patch.relit < 3) == []
  expect patches.sum(patch => patch.relit) * 2 >= patches.sum(patch => patch.dark) > 90
  expect patches.filter(patch => patch.largest_share > 8) == []
}
