// Follows every midge through a whole world, with drafts and knots, beside the slow model of
// crossings.
import random { Rng }
import shading { direction, vec2 }
import ./body { shortest_line }
import ./caves { add_stray, cave_after }
import ./colony { LineId }
import ./crossings { Crossing, crossings }
import ./midge { Midge }
import ./segment { Segment }
import ./space { steps_per_second }
import ./swarm { Swarm }
import ./thread { Thread }
import ./world { World }

// Drafts cross from each side in turn, while the viewer waves and releases midges among the lines.
fn stir(edit world: World, step: Int, edit hand: Rng) {
  at = vec2(F32(hand.between(0, 1760)), F32(hand.between(30, 500)))
  if step % 4 == 0 {
    world.puff(at, direction(F32(hand.below(7))) * F32(hand.below(900)))
  }

  if step % 10 == 0 { world.release_midges(at) }
  if step % 300 == 0 { world.send_draft(step % 600 == 0) }
}

// The world's pieces overlap a little and it rounds, so only these crossings are sure to be
// touches.
fn sure_crossings(world: World, move: Segment) -> List<Crossing> {
  crossings(world.silk.threads, move, overhang: -0.001)
}

fn possible_crossings(world: World, move: Segment) -> List<Crossing> {
  crossings(world.silk.threads, move, overhang: 0.02)
}

fn attention_of(flier: Midge) -> F32 {
  if flier.errand is :roaming(whim) { whim.attention } else { 0 }
}

// The move that a midge has just made, which has to be worked out again if it has gone. This is
// none if it chose a new goal as it went, since that took the world's dice.
fn last_move(world: World, before: Midge) -> Segment? {
  var ghost = before, dice = random.new(0)
  ghost.advance(world.colony, world.silk, world.stars, world.air, edit dice)
  if attention_of(ghost) > attention_of(before) {
    none
  } else {
    Segment { from: before.at, to: ghost.at }
  }
}

// How many catches of each kind have been checked.
data Tally {
  catches: Int = 0,
  contested: Int = 0,
  on_caught_lines: Int = 0,
  on_holders: Int = 0,
  by_hatchlings: Int = 0,
  as_meant: Int = 0,
  meant_for_others: Int = 0,
}

fn Tally.check_catch(edit self, world: World, move: Segment, winner: LineId) {
  sure = sure_crossings(world, move)
  won_at = possible_crossings(world, move).filter(one => one.line == winner).map(one => one.moment)
  expect won_at.any(moment => sure.all(other => moment < other.moment + 0.002))

  expect world.colony.worms[winner.owner].stage() == :larva

  @catches += 1
  if winner.owner >= 420 { @by_hatchlings += 1 }
  if sure.any(other => other.line.owner != winner.owner) { @contested += 1 }
  if world.tangles.knots.any(knot => knot.caught == winner) { @on_caught_lines += 1 }
  if world.tangles.knots.any(knot => knot.holder == winner) { @on_holders += 1 }
}

fn Tally.check_step(edit self, edit world: World) {
  fliers = copy world.swarm.midges
  var meals = world.colony.worms.map(worm => Int(worm.body.meals))
  escaped = copy world.colony.escaped
  world.step()
  meals.grow_by(world.colony.worms.size - meals.size, 0)

  places = Map.of(world.swarm.midges, flier => (flier.id, flier.at))
  var winners = world.swarm.morsels.filter(morsel => morsel.age == 0).map(morsel => morsel.line)
  var leavers = 0
  for flier in fliers {
    if places.get(flier.id) is some(to) {
      expect sure_crossings(world, Segment { from: flier.at, to }).is_empty()
      continue
    }

    move = last_move(world, flier)
    is_old = flier.age > 25.9
    if is_old and (move.map(known => possible_crossings(world, known).is_empty()) else true) {
      leavers += 1
      continue
    }

    // The catches are hauled in the order that the midges were registered.
    winner = winners.remove(0)
    if move is some(known) { @check_catch(world, known, winner) }
    expect world.colony.beads(winner) == shortest_line
    meals[winner.owner] += 1
    if flier.meant_for() is some(owner) {
      if owner == winner.owner { @as_meant += 1 } else { @meant_for_others += 1 }
    }
  }

  expect winners.is_empty() and world.colony.escaped == escaped + leavers
  expect world.colony.worms.map(worm => Int(worm.body.meals)) == meals
}

test "in drafts and knots, no midge slips through, and each feeds the first thread's owner" {
  set_time_limit(4m)
  (seed, age) = each((1, 0s), (2, 0s), (3, 300s))
  var world = cave_after(age, cave: seed), hand = random.new(seed), tally = Tally {}

  // Hardly any midges outlive a storm, unless they start too far off to reach the lines.
  for _ in 0..24 { add_stray(edit world, vec2(-3000, 700)) }
  for step in 0..30 * steps_per_second {
    stir(edit world, step, edit hand)
    tally.check_step(edit world)
  }

  expect tally.catches > 2000 and tally.contested > 50 and world.colony.escaped > 0
  expect tally.on_caught_lines > 50 and tally.on_holders > 50
  expect age == 0s or tally.by_hatchlings > 200
}

test "a midge that's meant for one larva slips through no thread either, in still air or a storm" {
  set_time_limit(4m)
  var world = World(4), hand = random.new(4), tally = Tally {}
  for step in 0..20 * steps_per_second {
    if step >= 10 * steps_per_second { stir(edit world, step, edit hand) }
    if step % 2 == 0 { world.feed(hand.below(420)) }
    tally.check_step(edit world)
  }

  expect tally.as_meant > 250 and tally.meant_for_others > 50
}

// The tests above can't work out these moves again, so here each midge has dice of its own.
test "a midge that's caught in the step when it picks a lamp feeds the first thread's owner too" {
  set_time_limit(4m)
  var world = World(1), hand = random.new(1), tally = Tally {}
  for step in 0..5 * steps_per_second {
    stir(edit world, step, edit hand)
    world.step()
  }

  for seed in 0..2000 {
    at = world.stars[seed % world.stars.size].at + vec2(F32(hand.between(-15, 15)), 12)
    var larvae = copy world.colony, alone = Swarm()
    alone.add(edit larvae, at, direction(F32(hand.below(7))) * 260)

    var ghost = copy alone.midges[0], dice = random.new(seed), same_dice = random.new(seed)
    ghost.roam(world.stars, world.colony.living, world.air.wind_at(at), edit same_dice)
    alone.fly(edit larvae, world.silk, world.stars, world.air, edit dice)
    move = Segment { from: at, to: ghost.at }
    if alone.morsels.first() is some(morsel) {
      tally.check_catch(world, move, morsel.line)
      owner = morsel.line.owner
      expect larvae.worms[owner].body.meals == world.colony.worms[owner].body.meals + 1
    } else {
      expect sure_crossings(world, move).is_empty()
    }
  }

  expect tally.catches > 200 and tally.contested > 20
}

// How far its tip has moved across its own length. An F32 can't place a midge within a tiny move.
fn sideways_move(hanging: Thread) -> F32 {
  down = (hanging.now.tip - hanging.now.bend).normalize_or_zero()
  (hanging.now.tip - hanging.before.tip).cross(down).abs()
}

test "a line that a knot has just pulled is touched where it now is" {
  set_time_limit(4m)
  var world = World(1), hand = random.new(1), probes = 0
  for step in 0..10 * steps_per_second {
    stir(edit world, step, edit hand)
    world.step()
    for line in world.tangles.knots.flat_map(knot => [knot.caught, knot.holder]) {
      hanging = world.silk.thread(line)
      if sideways_move(hanging) < 0.05 { continue }

      at = hanging.before.point(0.999).mix(hanging.now.point(0.999), 0.95)
      hovering = Segment { from: at, to: at }
      if crossings([hanging], hovering, overhang: -0.001).is_empty() { continue }

      expect world.silk.touches(hovering).any(touch => touch.line == line)
      probes += 1
    }
  }

  expect probes > 10_000
}
