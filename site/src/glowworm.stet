// One glowworm: its accounts, and what it remembers.
import random { Rng }
import ./instinct { Memory, Mood, Nature }
import ./larva { Beads, Energy, Larva, LineNumber }
import ./roof { Spot }

pub type Glowworm { pub readonly body: Larva, pub readonly memory: Memory }

pub fn Glowworm.founder(spot: Spot, yolk: Energy, nature: Nature, waited: Size) -> Glowworm {
  Glowworm { body: Larva(spot, yolk), memory: Memory(nature, waited) }
}

pub fn Glowworm.mood(self) -> Mood { @memory.mood(@body) }

// The rules for one second of life.
pub spec fn has_lived_a_second(before: Glowworm, after: Glowworm) -> Bool {
  larva.has_paid_for_a_second(before.body, after.body)
    and (after.body.lamp == 0) == (after.body.reserve == 0)
    and after.memory.waited <= before.memory.waited + 1
    and after.memory.last_catch == before.memory.last_catch
    and after.memory.nature == before.memory.nature
    and (before.memory.waited >= before.memory.nature.patience
      or after.body.spot == before.body.spot)
}

// The rules for the time between its seconds. It spends nothing and stays where it is, and only a
// catch of its own can change its reserve or its memory.
pub spec fn has_only_fished(before: Glowworm, after: Glowworm) -> Bool {
  (was, is_now) = (before.body, after.body)
  is_now.spot == was.spot
    and is_now.lamp == was.lamp
    and is_now.yolk == was.yolk
    and is_now.spent.light == was.spent.light
    and is_now.spent.silk == was.spent.silk
    and is_now.spent.crawling == was.spent.crawling
    and larva.beads_gained(was, is_now) == 0
    and if is_now.meals == was.meals {
      is_now.reserve == was.reserve
        and is_now.growth == was.growth
        and identical(after.memory, before.memory)
    } else {
      is_now.meals > was.meals and after.memory.waited == 0 and after.memory.last_catch == was.spot
    }
}

pub fn Glowworm.live(edit self, edit dice: Rng) { @memory.live(edit @body, edit dice) }

pub fn Glowworm.eat(edit self) {
  @body.eat()
  @memory.note_catch(@body.spot)
}

pub fn Glowworm.cut(edit self, line: LineNumber, keep: Beads) { @body.cut(line, keep) }
