import random
import shading { vec2 }
import ./body { Beads }
import ./caves { run }
import ./helpers { live_out, spot }
import ./scraps { Scrap }
import ./stars { Star }
import ./world { World }

type Row {
  colony: Colony,
  stars: List<Star>,
  silk: Silk,
  tangles: Tangles,
  scraps: List<Scrap> = [],
  air: Air,
  dice: Rng,
}

// Weavers that hang this far apart, each with lines of 26, 19 and 13 beads.
fn Row.new(size: Size, spacing: Int) -> Row {
  var colony = Colony(), dice = random.new(1)
  for id in 0..size {
    colony.settle(spot(500 + id * spacing, 100), 900, :weaver)
    for _ in 0..60 { colony.live(id, edit dice) }
  }

  stars = List.filled_by(size, id => Star(id, colony.worms[id]))
  Row { colony, stars, silk: Silk(colony, stars), tangles: Tangles(), air: Air(), dice }
}

fn Row.run(edit self, steps: Int) {
  for _ in 0..steps {
    @air.step()
    @silk.swing(@colony, @stars, @air)
    cut_off = @tangles.hold(edit @silk, edit @colony, @stars)
    scraps.add(edit @scraps, cut_off, :knot, @stars, edit @dice)
    scraps.add(edit @scraps, @silk.drop_lines(@colony), :dropped_line, @stars, edit @dice)
    @silk.settle()
    @tangles.tie(@silk, @air, edit @dice)
  }
}

// Sticks the tip of the first larva's first line to the tip of the second's.
fn Row.knot_first_two(edit self, seconds: F32) {
  (caught, holder) = (LineId { owner: 0, number: 0 }, LineId { owner: 1, number: 0 })
  @tangles.stuck.add(caught)
  @tangles.knots.push(Knot { caught, holder, along: 1, seconds_left: seconds })
}

fn Row.lines(self) -> List<[Beads; 3]> { @colony.worms.map(worm => worm.body.lines) }

test "a knot costs nothing while it holds, and then all of the caught line and half of the holder" {
  var row = Row(3, spacing: 8)
  row.knot_first_two(seconds: 1)
  row.run(59)
  expect row.tangles.knots.size == 1 and row.lines() == [[26, 19, 13], [26, 19, 13], [26, 19, 13]]

  row.run(2)
  expect row.tangles.knots.is_empty() and row.lines() == [[3, 19, 13], [13, 19, 13], [26, 19, 13]]
  expect row.scraps.map(scrap => scrap.owner) == [0] and row.tangles.stuck.size == 0
}

test "a knot draws both of its lines toward each other" {
  var row = Row(2, spacing: 8), free = Row(2, spacing: 8)
  row.knot_first_two(seconds: 10)

  // Later the tauter line takes the weight of both, and hangs nearly straight again.
  row.run(10)
  free.run(10)
  [knot] = row.tangles.knots else panic("the knot has gone")
  (caught, holder) = (row.silk.thread(knot.caught).now.tip, row.silk.thread(knot.holder).now.tip)
  expect (caught - holder).length() < 1
  expect caught.x > free.silk.thread(knot.caught).now.tip.x + 3
  expect holder.x < free.silk.thread(knot.holder).now.tip.x - 2
}

test "a knot that's pulled too far apart tears at once, at the same cost" {
  var row = Row(2, spacing: 40)
  row.knot_first_two(seconds: 10)
  row.run(1)
  expect row.tangles.knots.is_empty() and row.lines() == [[3, 19, 13], [13, 19, 13]]
}

fn Row.whip(edit self, round: Int) {
  @air.puff(vec2(520, 190), vec2(if round % 2 == 0 { 500 } else { -500 }, 0))
  @run(70)
}

test "a larva's own lines never knot together" {
  var row = Row(1, spacing: 0)
  for round in 0..60 {
    row.whip(round)
    expect row.tangles.knots.is_empty() and row.scraps.is_empty()
  }
}

test "a line's tip is in one knot at a time, and can be caught again once it's free" {
  var row = Row(8, spacing: 6)
  spun = copy row.colony
  for round in 0..60 {
    // Stubs are too short to knot much, so the larvae get their beads back.
    row.colony = spun
    row.whip(round)
    expect Set.of(row.tangles.knots.map(knot => knot.caught)).size == row.tangles.knots.size
  }

  // Each knot leaves one scrap at most, and there are only 24 lines.
  expect row.scraps.size > 24
}

// Whether a midge that flies across the row at this height touches a line.
fn Row.is_touched(self, line: LineId, y: F32) -> Bool {
  @silk.touches(Segment { from: vec2(450, y), to: vec2(550, y) }).any(touch => touch.line == line)
}

test "a line that has been cut from a knot catches nothing below its stub" {
  var row = Row(2, spacing: 8)
  row.knot_first_two(seconds: 1)
  row.run(62)
  expect row.scraps.size == 1

  cut = LineId { owner: 0, number: 0 }
  expect row.is_touched(cut, y: 110) and not row.is_touched(cut, y: 130)
}

// All the silk that's hanging or has fallen.
fn Row.silk_length(self) -> F32 {
  var total: F32 = 0
  for hanging in @silk.threads { total += hanging.length }
  for scrap in @scraps { total += scrap.length }

  total
}

test "however lines are knotted and torn, no silk both falls and goes on hanging" {
  var row = Row(8, spacing: each(3, 6, 14, 25))
  speed: F32 = each(250, 500)
  for step in 0..30 * space.steps_per_second {
    if step % 70 == 0 {
      row.air.puff(vec2(540, 190), vec2(if step % 140 == 0 { speed } else { -speed }, 0))
    }

    (length, fallen) = (row.silk_length(), copy row.scraps.size)
    row.run(1)
    expect row.silk_length() < length + 0.01

    // What falls begins where what's left of its line ends.
    for scrap in row.scraps[fallen..] {
      expect row.silk.threads.any(hanging => {
        hanging.line.owner == scrap.owner
          and (hanging.now.tip - scrap.curve.anchor).length() < most_stretch
      })
    }
  }

  expect row.scraps.size > 0
}

test "a larva that dies drops its lines, and its knot costs the neighbor what it always does" {
  (dying, neighbor, lines_left) = each((0, 1, [13, 19, 13]), (1, 0, [3, 19, 13]))
  var row = Row(2, spacing: 8)
  row.knot_first_two(seconds: 10)
  row.run(10)
  live_out(edit row.colony, dying, edit row.dice)
  expect row.tangles.knots.size == 1

  row.run(1)
  expect row.tangles.knots.is_empty() and row.tangles.stuck.size == 0
  expect row.lines()[neighbor] == lines_left
  expect row.silk.threads.map(hanging => hanging.line.owner) == [neighbor, neighbor, neighbor]
  expect row.scraps.count(scrap => scrap.owner == dying and scrap.origin == :dropped_line) == 3
  for number in 0..3 {
    expect not row.is_touched(LineId { owner: dying, number }, y: 110)
    expect row.is_touched(LineId { owner: neighbor, number }, y: 110)
  }
}

// ## In a whole cave

fn beads_in(world: World) -> Int { world.colony.worms.sum(worm => worm.body.lines.sum()) }

test "still air tangles nothing" {
  var world = World(1)
  run(edit world, 20s)
  expect world.tangles.knots.is_empty() and world.scraps.is_empty()
}

test "a draft knots neighbors' lines together, and they lose them to the river" {
  var blown = World(1), calm = World(1)
  blown.send_draft(true)
  run(edit blown, 8s)
  expect blown.tangles.knots.size > 60
  for knot in blown.tangles.knots {
    expect knot.caught.owner != knot.holder.owner
    held_at = blown.silk.thread(knot.holder).now.point(knot.along)
    expect (blown.silk.thread(knot.caught).now.tip - held_at).length() < 15
  }

  run(edit blown, 12s)
  run(edit calm, 20s)
  expect beads_in(blown) < beads_in(calm) - 300 and not blown.scraps.is_empty()

  run(edit blown, 17s)
  expect blown.tangles.knots.is_empty() and blown.scraps.is_empty()
}
