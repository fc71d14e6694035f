// All of the glowworms, and the register of the midges that they compete for. This is the only way
// for energy to reach a larva.
import random { Rng }
import ./body {
  Beads, Energy, LineNumber, capacity, full_growth, has_only_lost_silk, line_count, midge_energy,
}
import ./glowworm { Drift, Glowworm, Stage, has_lived_a_second, has_only_fished }
import ./instinct { Nature }
import ./roof { Spot }

// The claims write this out on purpose, so that a slip here can't change the rule as well.
pub const most_glowworms = 700

pub data LineId { owner: Size, number: LineNumber }

// A midge's contact with a line. `moment` says how far through the step it happened, in millionths,
// and `along` how far down the line, in thousandths.
pub data Touch { line: LineId, moment: Int, along: Int }

// Each glowworm is known by its place in `worms`, which it keeps when it dies. So whatever is done
// in every step goes through `living` instead. Each midge is known by its place in the register,
// whether it rose from the river or the viewer released it.
pub type Colony {
  pub readonly worms: List<Glowworm> = [],
  pub readonly living: Set<Size> = Set(),
  pub readonly places_taken: Size = 0,
  pub readonly founders: Size = 0,
  pub readonly endowment: Size = 0,
  pub readonly flying: Set<Int> = Set(),
  pub readonly registered: Size = 0,
  pub readonly escaped: Size = 0,
}
  // Every midge is in the air, has got away, or has been exactly one meal.
  claim @registered == @flying.size + @escaped + @worms.sum(worm => worm.body.meals)
  claim every midge in @flying { midge < @registered }
  // No energy appears or vanishes across generations. `endowment` is what the founders began with.
  claim @endowment + midge_energy * @worms.sum(worm => worm.body.meals)
    == @worms.sum(held) + @worms.sum(used_up)
  // Every glowworm is a founder or one of the three eggs of an adult, and is alive or dead.
  claim @founders + 3 * @worms.count(worm => worm.stage() == :bred)
    == @living.size + @worms.count(worm => not worm.stage().is_alive)
  claim every id in @living { id < @worms.size }
  claim every id in 0..@worms.size { @living.has(id) == @worms[id].stage().is_alive }
  // The cave holds 700, counting each pupa or adult as three.
  claim @places_taken == @living.size + 2 * @worms.count(worm => worm.stage() is :pupa | :adult)
  claim @living.size <= @places_taken <= 700

spec fn held(worm: Glowworm) -> Int {
  if worm.stage().is_alive { worm.body.reserve + worm.body.growth } else { 0 }
}

// What a parent passed on isn't here, since its eggs have it.
spec fn used_up(worm: Glowworm) -> Int {
  spent = worm.body.spent
  spent.light + spent.silk + spent.crawling + spent.spilled + spent.lost
}

pub spec fn Colony.has_same_founding_as(self, other: Colony) -> Bool {
  @founders == other.founders and @endowment == other.endowment
}

// Lines may be shorter than they were, and nothing else has changed.
pub spec fn Colony.has_only_lost_silk_since(self, before: Colony) -> Bool {
  identical(self, Colony { ..before, worms: @worms })
    and @worms.size == before.worms.size
    and every id in 0..@worms.size {
      has_only_lost_silk(before.worms[id].body, @worms[id].body)
        and identical(@worms[id].memory, before.worms[id].memory)
        and glowworm.is_at_same_point_in_life(before.worms[id], @worms[id])
    }
}

pub spec fn Colony.has_only_fished_since(self, before: Colony) -> Bool {
  @has_same_founding_as(before)
    and @worms.size == before.worms.size
    and every id in 0..@worms.size { has_only_fished(before.worms[id], @worms[id]) }
}

pub fn Colony.new() -> Colony { Colony {} }

pub fn Colony.settle(edit self, spot: Spot, yolk: Energy, nature: Nature, waited: Size = 0) {
  require @places_taken < most_glowworms

  claim @worms.size == old @worms.size + 1 and identical(@worms[..old @worms.size], old @worms[..])
  claim @worms[old @worms.size].body.reserve == yolk and @worms[old @worms.size].body.spot == spot
  claim @founders == old @founders + 1 and @endowment == old @endowment + yolk
  claim @places_taken == old @places_taken + 1
  claim identical(@flying, old @flying)
    and @registered == old @registered
    and @escaped == old @escaped

  @founders += 1
  @endowment += yolk
  @living.add(@worms.size)
  @places_taken += Stage.larva.places
  @worms.push(Glowworm.founder(spot, yolk, nature, waited))
}

// The light of all the lamps together.
pub fn Colony.glow(self) -> Int { @living.map(id => Int(@worms[id].body.lamp)).sum() }

// Only a living larva has lines.
pub fn Colony.is_hanging(self, line: LineId) -> Bool { @worms[line.owner].life is :larva(_, _) }

// Returns the new midge's number.
pub fn Colony.register_midge(edit self) -> Int {
  claim @flying.has(result) and not (old @flying).has(result)
  claim every other: Int {
    other == result or @flying.has(other) == (old @flying).has(other)
  }

  claim @registered == old @registered + 1 and @escaped == old @escaped
  claim identical(@worms, old @worms)

  @flying.add(@registered)
  @registered += 1
  @registered - 1
}

pub fn Colony.let_escape(edit self, midge: Int) {
  claim not @flying.has(midge) and identical(@worms, old @worms)
  claim every other: Int {
    other == midge or @flying.has(other) == (old @flying).has(other)
  }

  claim @registered == old @registered

  if @flying.swap_remove(midge) { @escaped += 1 }
}

// Gives a midge to the owner of the first line that it touched, and returns that touch. The touches
// may come in any order, and those of a line that has been dropped count for nothing.
pub fn Colony.award(edit self, midge: Int, touches: [Touch]) -> Touch? {
  claim (result is none)
    == (touches.all(touch => (old @worms)[touch.line.owner].stage() != :larva)
      or not (old @flying).has(midge))
  claim if result is none { identical(self, old self) }
  claim @worms.size == old @worms.size
  claim if result is some(first) {
    touches.has(first)
      and (old @worms)[first.line.owner].stage() == :larva
      and touches.all(
        touch => (old @worms)[touch.line.owner].stage() != :larva or first.moment <= touch.moment
      )
  }

  // The winner eats it and remembers the catch, and it can't be caught again.
  claim if result is some(first) {
    @worms[first.line.owner].body.meals == (old @worms)[first.line.owner].body.meals + 1
      and @worms[first.line.owner].memory.waited == 0
      and not @flying.has(midge)
  }

  claim if result is some(first) {
    @worms[first.line.owner].body.reserve
      == min((old @worms)[first.line.owner].body.reserve + midge_energy, capacity)
  }

  claim if result is some(first) {
    was = (old @worms)[first.line.owner].body
    @worms[first.line.owner].body.growth
      == min(was.growth + max(was.reserve + midge_energy - capacity, 0), full_growth)
  }

  // It learns that this spot is good, and stops there.
  claim if result is some(first) {
    @worms[first.line.owner].body.spot == (old @worms)[first.line.owner].body.spot
      and @worms[first.line.owner].memory.last_catch == @worms[first.line.owner].body.spot
      and @worms[first.line.owner].memory.goal is none
  }

  claim @has_only_fished_since(old self)

  // The other midges fly on.
  claim every other: Int {
    other == midge or @flying.has(other) == (old @flying).has(other)
  }

  claim @registered == old @registered and @escaped == old @escaped

  // No other larva gets a share, or even learns of it.
  claim if result is some(first) {
    every other in 0..@worms.size {
      other == first.line.owner or identical(@worms[other], (old @worms)[other])
    }
  }

  first = try touches.filter(touch => @is_hanging(touch.line)).min_by(touch => touch.moment)
  if not @flying.swap_remove(midge) { return none }

  @worms[first.line.owner].eat()
  first
}

// One second of one glowworm's life. `drift` matters only to an adult.
pub fn Colony.live(edit self, id: Size, edit dice: Rng, drift: Drift = Drift {}) {
  require id < @worms.size

  spec was = (old @worms)[id]

  claim has_lived_a_second(was, @worms[id], has_room: old @places_taken + 2 <= 700)
  claim every other in 0..old @worms.size {
    other == id or identical(@worms[other], (old @worms)[other])
  }

  claim identical(self, Colony {
    ..old self,
    worms: @worms,
    living: @living,
    places_taken: @places_taken,
  })

  // Eggs come only from an adult that has just died, and take the next numbers.
  claim if was.stage() == :adult and @worms[id].stage() == :bred {
    @worms.size == old @worms.size + 3
      and @worms[id].has_first_egg(old @worms.size)
      and glowworm.has_settled(was, @worms[id], drift)
      and glowworm.is_clutch_of(@worms[id], id, @worms[old @worms.size..])
  } else {
    @worms.size == old @worms.size
  }

  // What a larva does has nothing to do with its neighbors, or with the midges in the air.
  claim if was.stage() == :larva and @worms[id].stage() == :larva {
    identical((@worms[id].body, @worms[id].memory), glowworm.lived_alone(was, old dice))
  }

  if @worms[id].is_about_to_lay() {
    @lay(id, drift, edit dice)
    return
  }

  others = @places_taken - @worms[id].stage().places
  @worms[id].live(has_room: others + Stage.pupa.places <= most_glowworms, edit dice)
  @places_taken = others + @worms[id].stage().places
  if not @worms[id].stage().is_alive { _ = @living.swap_remove(id) }
}

// The eggs take the places that their parent has kept for them.
fn Colony.lay(edit self, id: Size, drift: Drift, edit dice: Rng) {
  proved require id < @worms.size and @worms[id].is_about_to_lay()

  spec was = (old @worms)[id]

  claim @worms.size == old @worms.size + 3 and @worms[id].has_first_egg(old @worms.size)
  claim every has_room: Bool { has_lived_a_second(was, @worms[id], has_room) }
  claim glowworm.has_settled(was, @worms[id], drift)
  claim glowworm.is_clutch_of(@worms[id], id, @worms[old @worms.size..])
  claim every other in 0..old @worms.size {
    other == id or identical(@worms[other], (old @worms)[other])
  }

  claim identical(self, Colony { ..old self, worms: @worms, living: @living })

  first_egg = copy @worms.size
  [first, second, third] = @worms[id].lay(id, first_egg, drift, edit dice)

  // All that the parent held is now held by its eggs, and none of it has been used up.
  prove held(first) + held(second) + held(third) == held(was) and held(@worms[id]) == 0
  prove used_up(first) + used_up(second) + used_up(third) == 0
    and used_up(@worms[id]) == used_up(was)

  _ = @living.swap_remove(id)
  @worms.push(first)
  @worms.push(second)
  @worms.push(third)
  @living.add(first_egg)
  @living.add(first_egg + 1)
  @living.add(first_egg + 2)
}

// Shortens one line to `keep` beads, and gives nothing back for them.
pub fn Colony.cut(edit self, line: LineId, keep: Beads) {
  require line.owner < @worms.size

  claim @has_only_lost_silk_since(old self)
  claim every id in 0..@worms.size {
    every number in 0..line_count {
      had = (old @worms)[id].body.lines[number]
      is_cut = id == line.owner and number == line.number
      @worms[id].body.lines[number] == if is_cut { min(had, keep) } else { had }
    }
  }

  @worms[line.owner].cut(line.number, keep)
}

pub fn Colony.beads(self, line: LineId) -> Beads { @worms[line.owner].body.lines[line.number] }
