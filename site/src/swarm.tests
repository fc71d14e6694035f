import random
import ./body { shortest_line }
import ./helpers { live_out, meals_in, spot }
import ./roaming { Roaming }

type Corner { colony: Colony, stars: List<Star>, silk: Silk, swarm: Swarm, dice: Rng }

// A bright larva at x = 500, and a dark one whose lines hang to the left of it.
fn Corner.new() -> Corner {
  var colony = Colony(), dice = random.new(3)
  colony.settle(spot(500, 100), 1000, :beacon)
  colony.settle(spot(490, 100), 0, :weaver)
  for _ in 0..30 { colony.live(0, edit dice) }

  stars = List.filled_by(2, id => Star(id, colony.worms[id]))
  Corner { colony, stars, silk: Silk(colony, stars), swarm: Swarm(), dice }
}

fn Corner.run(edit self, steps: Int) {
  for _ in 0..steps { @swarm.fly(edit @colony, @silk, @stars, Air(), edit @dice) }
}

fn Corner.lure_to_bright_one(edit self) {
  for edit flier in @swarm.midges {
    flier.errand = :roaming(Roaming { goal: @stars[0].at, lure: 0, attention: 5 })
  }
}

test "a dark larva steals a midge that crosses its line first, in the same step as a neighbor's" {
  var corner = Corner()
  corner.swarm.add(edit corner.colony, vec2(485, 108), vec2(3000, 0))
  corner.lure_to_bright_one()
  corner.run(1)
  expect meals_in(corner.colony) == [0, 1] and corner.swarm.midges.is_empty()
  expect corner.swarm.stolen_from.get(0) == 1 and corner.swarm.stolen_by.get(1) == 1
}

test "coming the other way, it feeds the bright one, which hauls in that line alone" {
  var corner = Corner()
  [first, second, _] = corner.colony.worms[0].body.lines
  corner.swarm.add(edit corner.colony, vec2(525, 108), vec2(-3000, 0))
  corner.lure_to_bright_one()
  corner.run(1)
  expect meals_in(corner.colony) == [1, 0] and corner.swarm.stolen_by.size == 0
  expect corner.colony.worms[0].body.lines == [first, second, shortest_line]
  expect corner.swarm.morsels.map(morsel => morsel.line) == [LineId { owner: 0, number: 2 }]
}

test "midges that find no line get away, and the air never holds too many" {
  var colony = Colony(), midges = Swarm(), dice = random.new(1)
  silk = Silk(colony, [])
  for _ in 0..most_midges + 5 { midges.add(edit colony, vec2(800, 700), Vec2.zero()) }
  expect midges.midges.size == most_midges == 700

  for _ in 0..27 * space.steps_per_second { midges.fly(edit colony, silk, [], Air(), edit dice) }
  expect midges.midges.is_empty() and colony.escaped == most_midges and colony.flying.size == 0
}

test "a brighter colony calls up more midges, but even a dark one gets some" (seconds: u16) {
  expect rising_rate(2000, F64(seconds)) > rising_rate(0, F64(seconds)) * 1.5 > 3.0
}

test "the rise of midges swells and ebbs every minute and a half" {
  for (seconds, rate) in [(0.0, 10.0), (22.5, 14.5), (67.5, 5.5), (90.0, 10.0)] {
    expect (rising_rate(1344, seconds) - rate).abs() < 0.001
  }
}

test "a midge flies through where a dead larva's lines hung, and nothing is stolen from the dead" {
  var corner = Corner()
  live_out(edit corner.colony, 0, edit corner.dice)
  _ = corner.silk.drop_lines(corner.colony)
  corner.silk.settle()
  corner.swarm.add(edit corner.colony, vec2(525, 108), vec2(-3000, 0))
  corner.lure_to_bright_one()
  corner.run(1)
  expect meals_in(corner.colony) == [0, 1] and corner.swarm.stolen_from.size == 0
}

test "a midge that's meant for one larva feeds a neighbor whose line it touches first, as a theft" {
  var corner = Corner()
  corner.swarm.add_for(edit corner.colony, 0, corner.silk)
  (corner.swarm.midges[0].at, corner.swarm.midges[0].velocity) = (vec2(470, 108), vec2(3000, 0))
  corner.run(1)
  expect meals_in(corner.colony) == [0, 1] and corner.swarm.midges.is_empty()
  expect corner.swarm.stolen_from.get(0) == 1 and corner.swarm.stolen_by.get(1) == 1
}

test "a midge that's meant for a dark larva heeds no lamp, and flies the same way to a lit one" {
  var corner = Corner()
  corner.swarm.add_for(edit corner.colony, 1, corner.silk)
  var swapped = copy corner
  (swapped.stars[0].glow, swapped.stars[1].glow) = (0, 12)
  for _ in 0..2 * space.steps_per_second {
    corner.run(1)
    swapped.run(1)
    expect corner.swarm.midges == swapped.swarm.midges
  }

  expect meals_in(corner.colony) == [0, 1] and corner.swarm.stolen_by.size == 0
}
