import random
import shading { vec2 }
import ./helpers { star_at }

// Where each of 300 midges from the middle of the river is after eight seconds.
fn arrivals(stars: [Star]) -> List<Vec2> {
  var dice = random.new(1), places = List<Vec2>()
  living = Set.of(List.filled_by(stars.size, id => Size(id)))
  for id in 0..300 {
    var flier = Midge(id, vec2(880, 740), Vec2.zero())
    for _ in 0..8 * space.steps_per_second { flier.roam(stars, living, Vec2.zero(), edit dice) }
    places.push(flier.at)
  }

  places
}

fn cluster(x: F32, size: Size, glow: F32) -> List<Star> {
  List.filled_by(size, k => star_at(x + F32(k % 4) * 6 - 9, 300 + F32(k / 4) * 3, glow))
}

fn count_near(places: [Vec2], x: F32) -> Int {
  places.count(at => (at - vec2(x, 310)).length() < 70)
}

test "a cluster draws midges by its combined glow, even from a few brighter lamps" {
  places = arrivals(cluster(730, 48, 6) + cluster(1030, 6, 12))
  (many_dim, few_bright) = (count_near(places, 730), count_near(places, 1030))
  expect many_dim > few_bright * 3 and few_bright > 10 and many_dim > 120
}

test "dark larvae draw no midges, however many there are" {
  places = arrivals(cluster(730, 48, 0) + cluster(1030, 24, 12))
  expect count_near(places, 730) < 15 and count_near(places, 1030) > 150
}

test "of two equal clusters, the nearer draws more midges" {
  places = arrivals(cluster(880, 24, 6) + cluster(1230, 24, 6))
  (near_ones, far_ones) = (count_near(places, 880), count_near(places, 1230))
  expect near_ones > far_ones * 3 and far_ones > 5
}

test "a midge flies up to the roof even when nothing shines" {
  expect arrivals([]).count(at => at.y < 400) > 250
}

test "a draft carries a midge along" {
  var blown = Midge(0, vec2(880, 600), Vec2.zero()), calm = copy blown
  var dice = random.new(1), same_dice = random.new(1)
  for _ in 0..space.steps_per_second / 2 {
    blown.roam([], Set(), vec2(-300, 0), edit dice)
    calm.roam([], Set(), Vec2.zero(), edit same_dice)
  }

  expect blown.at.x < calm.at.x - 50
}

test "a midge is a lamp's guest only once it's near" {
  bound = Midge {
    ..Midge(0, vec2(500, 400), Vec2.zero()),
    errand: :roaming(Roaming { goal: vec2(500, 100), lure: 7 }),
  }

  expect bound.host() is none and Midge { ..bound, at: vec2(500, 200) }.host() == 7
}

test "some midges stray where nothing shines, even with a lamp in sight" {
  places = arrivals(cluster(880, 4, 12))
  expect 60 < count_near(places, 880) < 240
}

test "a pupa's lamp draws midges, but an adult draws none, even while its glow is fading" {
  pupae = cluster(1030, 24, 3).map(star => Star { ..star, stage: :pupa })
  adults = cluster(730, 48, 3).map(star => Star { ..star, stage: :adult })
  expect arrivals(pupae) == arrivals(cluster(1030, 24, 3))
  expect arrivals(pupae + adults) == arrivals(pupae) and count_near(arrivals(pupae), 1030) > 100
}
