import test_tabs { css, wait }
import ./helpers { star_at }
import ./tabs { color_in_cave, eel_in }
import ./visit { Visit }

// Five bright lamps in a row, with a dim one among them and another bright one far away.
fn row() -> List<Star> {
  List.filled_by(5, k => star_at(200 + F32(k) * 70, 100, 9))
    + [star_at(300, 160, 4), star_at(1200, 100, 12)]
}

fn Chart.watch(edit self, stars: [Star], seconds: Int) {
  for _ in 0..seconds * 10 { @advance(stars, 0.1) }
}

fn Chart.drawn(self) -> List<(Size, Size)> {
  @ink.keys().map(link => (link.from, link.to)).sorted()
}

test "bright neighbors are joined, and dim or lonely lamps aren't" {
  var chart = Chart()
  chart.watch(row(), 2)
  expect chart.constellations.map(constellation => constellation.name) == ["The Eel"]
  expect chart.drawn() == [(0, 1), (1, 2), (2, 3), (3, 4)]
}

test "a constellation keeps its name as it loses a lamp, and goes when too few are left" {
  var chart = Chart(), stars = row()
  chart.watch(stars, 2)
  stars[0].glow = 0
  chart.watch(stars, 3)
  expect chart.constellations.map(constellation => constellation.name) == ["The Eel"]
  expect chart.drawn() == [(1, 2), (2, 3), (3, 4)]

  (stars[1].glow, stars[2].glow) = (0, 0)
  chart.watch(stars, 3)
  expect chart.constellations.is_empty() and chart.drawn().is_empty()
}

test "no lamp is in two constellations, and no two share a name" (seed: u16) {
  var chart = Chart()
  for round in 0..3 {
    stars = List.filled_by(150, k => {
      at = space.random_pair(Int(seed) * 200 + k) * vec2(1700, 500)
      star_at(at.x, at.y, space.random_pair(k + round * 150).x * 12)
    })

    chart.advance(stars, 2)
    members = chart.constellations.flat_map(constellation => constellation.members)
    expect Set.of(members).size == members.size > 0
    expect Set.of(chart.constellations.map(constellation => constellation.name)).size
      == chart.constellations.size
  }
}

test "the dead are never joined, even in the frame when they die, or with a glow that lingers" {
  var chart = Chart(), stars = row()
  chart.watch(stars, 2)
  stars[0].stage = :starved
  for _ in 0..30 {
    chart.advance(stars, 0.1)
    expect chart.drawn() == [(1, 2), (2, 3), (3, 4)]
    expect chart.constellations.flat_map(constellation => constellation.members).sorted()
      == [1, 2, 3, 4]
  }
}

test "the chart joins bright lamps with lines, and names them where they are" with test_tabs {
  set_time_limit(10m)
  visit = Visit.for_pictures(1)
  visit.draw()
  (tab, world) = (visit.tab, visit.world)
  var sky = Chart()
  sky.advance(world.stars, 1)
  middles = sky.ink.keys().map(link => world.stars[link.from].at.mix(world.stars[link.to].at, 0.5))
  before = middles.sum(at => Int(color_in_cave(tab, at).r))

  tab.click("Star chart")
  wait(1s)
  visit.draw()
  expect middles.size > 20
    and middles.sum(at => Int(color_in_cave(tab, at).r)) > before + middles.size * 50
  expect tab.texts(css(".names li")) == sky.constellations.map(named => named.name)
  label = eel_in(tab)
  expect (label.x + label.width / 2 - F64(sky.constellations[0].label_at.x) / 2).abs() < 1.0
  expect (label.y - F64(sky.constellations[0].label_at.y) / 2).abs() < 1.0

  tab.press("c")
  visit.draw()
  expect tab.count(css(".names li")) == 0
    and middles.sum(at => Int(color_in_cave(tab, at).r)) == before
}
