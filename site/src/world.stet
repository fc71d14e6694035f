// Everything that lives and moves in the cave. Nothing here draws, so tests can run it for minutes.
import math { tau }
import random { Rng }
import shading { Vec2, direction, vec2 }
import ./air { Air }
import ./colony { Colony }
import ./founding
import ./glowworm { Glowworm, has_lived_a_second, has_only_fished }
import ./ripples { Ripple }
import ./scraps { Scrap }
import ./silk { Silk }
import ./space { steps_per_second }
import ./stars { Star }
import ./swarm { Swarm }
import ./tangles { Tangles }

// Each cave opens with this many larvae. The claims here write out their 420, 24, 60 and 700 on
// purpose, so that a slip in a constant can't change the rule as well.
pub const population = 420
pub const handful = 24
const patch_radius: F32 = 70

// Points that each turn this far from the last never line up, like the seeds in a sunflower.
const golden_angle: F32 = 2.39996

// `stars` has an item for each of the colony's worms, in the same order. `seen` says which of them
// are alive, or have yet to fade away.
pub type World {
  pub readonly colony: Colony,
  pub readonly stars: List<Star>,
  pub readonly seen: List<Size>,
  pub readonly silk: Silk,
  pub readonly tangles: Tangles = Tangles(),
  pub readonly scraps: List<Scrap> = [],
  pub readonly air: Air,
  pub readonly swarm: Swarm,
  pub readonly ripples: List<Ripple> = [],
  steps: Size = 0,
  dice: Rng,
}
  claim @stars.size == @colony.worms.size and @colony.founders == 420
  claim @swarm.is_registered_in(@colony)

pub fn World.new(seed: Int) -> World {
  var dice = random.new(seed)
  var colony = founding.found_colony(population, edit dice)

  // The larvae have had a little while to light their lamps and let down their lines.
  for _ in 0..20 {
    for id in 0..population { colony.live(id, edit dice) }
  }

  stars = List.filled_by(colony.worms.size, id => Star(id, colony.worms[id]))
  silk = Silk(colony, stars)

  // Some midges are already on their way up.
  var midges = Swarm()
  for _ in 0..50 {
    at = swarm.rising_place(0, edit dice) - vec2(0, F32(dice.below(260)))
    midges.add(edit colony, at, vec2(0, -40))
  }

  seen = List.filled_by(stars.size, id => Size(id))
  World { colony, stars, seen, silk, air: Air(), swarm: midges, dice }
}

pub fn World.seconds(self) -> F64 { F64(@steps) / steps_per_second }

// Each glowworm has its own step in the second, so that they don't all change together. An egg
// keeps its parent's, so that its seconds count from the moment when it was laid.
fn turn_of(id: Size, worm: Glowworm) -> Int {
  timekeeper = if worm.life is :egg(_) { worm.parent else id } else { id }
  timekeeper % steps_per_second
}

spec fn is_turn_of(id: Int, worm: Glowworm, step: Int) -> Bool {
  if worm.stage() == :egg and worm.parent is some(parent) {
    parent % 60 == step % 60
  } else {
    id % 60 == step % 60
  }
}

pub fn World.step(edit self) {
  claim @steps == old @steps + 1 and @colony.has_same_founding_as(old @colony)

  // A glowworm lives one second of its life in each second, and otherwise only fishes.
  claim every id in 0..old @colony.worms.size {
    (before, after) = ((old @colony.worms)[id], @colony.worms[id])
    if is_turn_of(id, before, @steps) {
      any lived: Glowworm {
        has_lived_some_second(before, lived) and has_only_fished(lived, after)
      }
    } else {
      has_only_fished(before, after)
    }
  }

  @steps += 1
  @take_turns()
  spec lived_worms = @colony.worms
  @move_stars()
  @move_air()
  @move_silk()
  ripples.spread(edit @ripples)
  @raise_midge()
  @swarm.fly(edit @colony, @silk, @stars, @air, edit @dice)
  prove every id in 0..lived_worms.size { has_only_fished(lived_worms[id], @colony.worms[id]) }
}

// Whether there's room for a pupa depends on those whose turns came earlier in the step.
spec fn has_lived_some_second(before: Glowworm, after: Glowworm) -> Bool {
  opaque

  has_lived_a_second(before, after, has_room: true)
    or has_lived_a_second(before, after, has_room: false)
}

spec fn has_had_its_due(before: Glowworm, after: Glowworm, is_due: Bool) -> Bool {
  opaque

  if is_due { has_lived_some_second(before, after) } else { identical(after, before) }
}

fn World.take_turns(edit self) {
  claim every id in 0..old @colony.worms.size {
    before = (old @colony.worms)[id]
    has_had_its_due(before, @colony.worms[id], is_turn_of(id, before, @steps))
  }

  claim @colony.worms.size >= old @colony.worms.size and @colony.has_same_founding_as(old @colony)
  claim identical(self, World {
    ..old self,
    colony: @colony,
    stars: @stars,
    seen: @seen,
    dice: @dice,
  })

  due = @colony.living.filter(id => turn_of(id, @colony.worms[id]) == @steps % steps_per_second)

  // Only the dead miss their turns, and a second would change nothing for them.
  prove every id in 0..@colony.worms.size {
    worm = @colony.worms[id]
    if worm.stage().is_alive {
      due.has(id) == is_turn_of(id, worm, @steps)
    } else {
      not due.has(id) and has_lived_some_second(worm, worm)
    }
  }

  for id in due {
    invariant @colony.worms.size >= old @colony.worms.size
      and @colony.has_same_founding_as(old @colony)
    invariant @swarm.is_registered_in(@colony)
    invariant every other in 0..old @colony.worms.size {
      has_had_its_due(
        (old @colony.worms)[other],
        @colony.worms[other],
        due.has(other) and not _rest.has(other),
      )
    }

    @colony.live(id, edit @dice, drift: @stars[id].flight.drift())
  }

  for egg in @stars.size..@colony.worms.size {
    invariant @stars.size == egg

    @stars.push(Star(egg, @colony.worms[egg]))
    @seen.push(egg)
  }
}

fn World.move_stars(edit self) {
  for id in @seen {
    edit star = @stars[id]
    was_egg = star.stage == :egg
    star.follow(@colony.worms[id], @air)
    if was_egg and star.stage == :larva { @silk.let_down(id, star, @colony) }
  }

  @seen.retain(id => not @stars[id].has_faded_away())
}

// Now and then the cave sends a mild draft of its own, from each side in turn.
fn World.move_air(edit self) {
  @air.step()
  interval = 75 * steps_per_second
  if @steps % interval == interval / 2 {
    @air.sweep(if @steps / interval % 2 == 0 { 95 } else { -95 })
  }
}

fn World.move_silk(edit self) {
  @silk.swing(@colony, @stars, @air)
  cut_off = @tangles.hold(edit @silk, edit @colony, @stars)
  scraps.add(edit @scraps, cut_off, :knot, @stars, edit @dice)
  scraps.add(edit @scraps, @silk.drop_lines(@colony), :dropped_line, @stars, edit @dice)
  @silk.settle()
  @tangles.tie(@silk, @air, edit @dice)
  scraps.fall(edit @scraps, @air, edit @ripples)
}

// Now and then, one rises from the river.
fn World.raise_midge(edit self) {
  claim identical(@colony.worms, old @colony.worms)

  if not @dice.chance(swarm.rising_rate(@colony.glow(), @seconds()) / steps_per_second) { return }

  at = swarm.rising_place(@seconds(), edit @dice)
  @swarm.add(edit @colony, at, vec2(0, -20))
  @ripples.push(Ripple { at, size: 70 })
}

// ## What the viewer can do

// The air is full if there wasn't room for all of the midges that the viewer asked for.
pub type Release = released | air_is_full

// A handful of midges starts out evenly spread over the patch around a place. If they were
// together, the nearest line would get them all.
pub fn World.release_midges(edit self, at: Vec2) -> ignorable Release {
  claim (result == :released) == (@swarm.midges.size == old @swarm.midges.size + 24)
  claim @swarm.midges.size == min(old @swarm.midges.size + 24, 700)
  claim identical(@colony.worms, old @colony.worms)

  has_room = @swarm.midges.size + handful <= swarm.most_midges
  center = space.nearest_inside(at)
  turn = F32(@dice.float() * tau)
  for released in 0..handful {
    invariant @swarm.midges.size == min(old @swarm.midges.size + released, swarm.most_midges)

    outward = direction(turn + F32(released) * golden_angle)
    distance = patch_radius * ((F32(released) + 0.5) / F32(handful)).sqrt()
    @swarm.add(edit @colony, space.mirrored_inside(center + outward * distance), outward * 30)
  }

  if at.y > space.water_y { @ripples.push(Ripple { at, size: 190 }) }

  if has_room { :released } else { :air_is_full }
}

// Releases one midge that's meant for a larva. This is none for any other glowworm.
pub fn World.feed(edit self, id: Size) -> ignorable Release? {
  spec is_larva = (old @colony.worms)[id].stage() == :larva
  spec flying = old @swarm.midges.size

  claim (result == :released) == (is_larva and flying < 700)
  claim (result == :air_is_full) == (is_larva and flying == 700)
  claim if result == :released {
    @swarm.midges.size == flying + 1
      and @swarm.midges[flying].meant_for() == id
      and identical(@swarm.midges[..flying], old @swarm.midges[..])
  } else {
    identical(self, old self)
  }

  // No glowworm gains anything until a line is touched.
  claim identical(@colony.worms, old @colony.worms)

  if @colony.worms[id].stage() != :larva { return none }
  if @swarm.midges.size == swarm.most_midges { return :air_is_full }

  @swarm.add_for(edit @colony, id, @silk)
  :released
}

pub fn World.puff(edit self, at: Vec2, velocity: Vec2) {
  claim identical(@colony, old @colony)

  @air.puff(at, velocity)
}

pub fn World.send_draft(edit self, is_rightward: Bool) {
  claim identical(@colony, old @colony)

  @air.sweep(if is_rightward { 380 } else { -380 })
}
