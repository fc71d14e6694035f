// One glowworm's life, from its first second to its last.
import random { Rng }
import ./instinct { Memory, Mood, Nature }
import ./larva { Beads, Energy, Larva, LineNumber, line_count, shortest_line }
import ./roof { Spot }

// A larva dies when it has been dark for this long.
const starving_seconds = 60

pub table Stage | is_alive: Bool | has_lamp: Bool {
  larva         | true           | true
  starved       | false          | false
}

// `body` has its accounts, at every stage. `seconds` is how long a larva has been dark.
pub type Glowworm {
  pub readonly body: Larva,
  pub readonly memory: Memory,
  pub readonly stage: Stage = :larva,
  pub readonly seconds: Size = 0,
}
  claim if @stage == :larva { @seconds < 60 }
  claim if @stage != :larva { @body.lines == [shortest_line; line_count] }
  claim if not @stage.is_alive { @body.reserve == 0 and @body.growth == 0 }
  claim if @stage != :starved { @body.spent.lost == 0 }

pub fn Glowworm.founder(spot: Spot, yolk: Energy, nature: Nature, waited: Size) -> Glowworm {
  Glowworm { body: Larva(spot, yolk), memory: Memory(nature, waited) }
}

pub fn Glowworm.mood(self) -> Mood { @memory.mood(@body) }

// ## The rules

// The rules for one second of life.
pub spec fn has_lived_a_second(before: Glowworm, after: Glowworm) -> Bool {
  match before.stage {
    :larva => if is_starving(before) {
      has_starved(before, after)
    } else {
      has_lived_as_larva(before, after)
    }
    :starved => identical(after, before)
  }
}

// Only a meal can refill a reserve, so one that's empty has been for the whole second.
spec fn is_starving(worm: Glowworm) -> Bool { worm.body.reserve == 0 and worm.seconds + 1 == 60 }

spec fn has_lived_as_larva(before: Glowworm, after: Glowworm) -> Bool {
  after.stage == :larva
    and after.seconds == (if before.body.reserve == 0 { before.seconds + 1 } else { 0 })
    and larva.has_paid_for_a_second(before.body, after.body)
    and (after.body.lamp == 0) == (after.body.reserve == 0)
    and after.memory.waited <= before.memory.waited + 1
    and after.memory.last_catch == before.memory.last_catch
    and after.memory.nature == before.memory.nature
    and (before.memory.waited >= before.memory.nature.patience
      or after.body.spot == before.body.spot)
}

spec fn has_starved(before: Glowworm, after: Glowworm) -> Bool {
  (was, is_now) = (before.body, after.body)
  after.stage == :starved
    and is_now.spent == larva.Spending { ..was.spent, lost: was.growth }
    and is_now.spot == was.spot
    and is_now.yolk == was.yolk
    and is_now.meals == was.meals
}

// The rules for the time between its seconds. It spends nothing and stays where it is, and only a
// larva's own catch can change its reserve, its growth or its memory.
pub spec fn has_only_fished(before: Glowworm, after: Glowworm) -> Bool {
  (was, is_now) = (before.body, after.body)
  is_at_same_point_in_life(before, after)
    and is_now.spot == was.spot
    and is_now.lamp == was.lamp
    and is_now.yolk == was.yolk
    and is_now.spent.light == was.spent.light
    and is_now.spent.silk == was.spent.silk
    and is_now.spent.crawling == was.spent.crawling
    and larva.beads_gained(was, is_now) == 0
    and if is_now.meals == was.meals {
      is_now.reserve == was.reserve
        and is_now.growth == was.growth
        and identical(after.memory, before.memory)
    } else {
      before.stage == :larva
        and is_now.meals > was.meals
        and after.memory.waited == 0
        and after.memory.last_catch == was.spot
    }
}

pub spec fn is_at_same_point_in_life(before: Glowworm, after: Glowworm) -> Bool {
  after.stage == before.stage and after.seconds == before.seconds
}

// ## Living

pub fn Glowworm.live(edit self, edit dice: Rng) {
  claim has_lived_a_second(old self, self)

  if @stage != :larva { return }

  @seconds = if @body.reserve == 0 { @seconds + 1 } else { 0 }
  if @seconds == starving_seconds {
    @body.drop_lines()
    @body.lose_growth()
    (@stage, @seconds) = (:starved, 0)
  } else {
    @memory.live(edit @body, edit dice)
  }
}

pub fn Glowworm.eat(edit self) {
  proved require @stage == :larva

  @body.eat()
  @memory.note_catch(@body.spot)
}

pub fn Glowworm.cut(edit self, line: LineNumber, keep: Beads) { @body.cut(line, keep) }
