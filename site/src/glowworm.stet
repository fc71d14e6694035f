// One glowworm's life, from its first second to its last.
import random { Rng }
import ./body {
  Beads, Body, Energy, LineNumber, Spending, beads_gained, full_growth, has_paid_for_a_second,
  line_count, shortest_line,
}
import ./instinct { Memory, Mood, Nature }
import ./roof { Spot }

pub const clutch_size = 3
pub const adult_seconds = 10
const egg_seconds = 15
const pupa_seconds = 20
const pupa_lamp = 3

// A larva dies when it has been dark for this long.
const starving_seconds = 60

// An adult makes for somewhere this near to where it hung, and lays this near to where it settles.
const flying_range = 100
const laying_range = 40

pub const most_drift = 300

type Shift = Int where -most_drift <= it <= most_drift

// How far drafts have carried an adult.
pub data Drift { across: Shift = 0, down: Shift = 0 }
  where across * across + down * down <= most_drift * most_drift

// `places` is how much of the cave's room it takes, which includes that for any eggs to come.
pub table Stage | is_alive: Bool | has_lamp: Bool | places: Size {
  egg           | true           | false          | 1
  larva         | true           | true           | 1
  pupa          | true           | true           | 3
  adult         | true           | false          | 3
  starved       | false          | false          | 0
  bred          | false          | false          | 0
}

// `body` has its accounts, at every stage. `seconds` is how long it has been at this stage, or for
// a larva, how long it has been dark. `nest` is where an adult is making for, and then where it
// laid. `is_waiting_for_room` says that it would have pupated at its last second, but found none.
pub type Glowworm {
  pub readonly body: Body,
  pub readonly memory: Memory,
  pub readonly stage: Stage = :larva,
  pub readonly seconds: Size = 0,
  pub readonly is_waiting_for_room: Bool = false,
  pub readonly nest: Spot,
  pub readonly parent: Size? = none,
  pub readonly first_egg: Size? = none,
}
  claim if @stage == :egg { @seconds < 15 and @is_untouched() }
  claim if @stage == :larva { @seconds < 60 }
  claim if @is_waiting_for_room { @stage == :larva and @body.growth == 1000 }
  claim if @stage == :pupa { @seconds < 20 and @body.lamp == min(3, @body.reserve) }
  claim if @stage == :adult { @seconds < 10 and @body.spot.is_within(100, @nest) }
  claim if @stage != :larva { @body.lines == [shortest_line; line_count] }
  claim if not @stage.has_lamp { @body.lamp == 0 }
  claim if not @stage.is_alive { @body.reserve == 0 and @body.growth == 0 }
  claim if @stage != :starved { @body.spent.lost == 0 }
  claim if @stage != :bred { @body.spent.passed_on == 0 }
  claim (@stage == :bred) == (@first_egg is not none)

pub fn Glowworm.founder(spot: Spot, yolk: Energy, nature: Nature, waited: Size) -> Glowworm {
  Glowworm { body: Body(spot, yolk), memory: Memory(nature, waited), nest: spot }
}

pub fn Glowworm.mood(self) -> Mood { @memory.mood(@body) }

pub fn Glowworm.is_about_to_lay(self) -> Bool { @stage == :adult and @seconds + 1 == adult_seconds }

// ## The rules

// The rules for one second of life. `has_room` says whether the cave could take another pupa.
pub spec fn has_lived_a_second(before: Glowworm, after: Glowworm, has_room: Bool) -> Bool {
  (was, is_now) = (before.body, after.body)
  after.parent == before.parent
    and is_now.yolk == was.yolk
    and is_now.meals == was.meals
    and after.is_waiting_for_room
      == (before.stage == :larva and was.growth == 1000 and not has_room and after.stage == :larva)
    and match before.stage {
      :egg => is_timed(before, after, 15, :larva)
        and has_only_shone(before, after)
        and (after.stage == :egg or (is_now.lamp == 0) == (is_now.reserve == 0))
      // Only a meal can refill a reserve, so one that's empty has been for the whole second.
      :larva => if was.reserve == 0 and before.seconds + 1 == 60 {
        after.stage == :starved and is_now.spent == Spending { ..was.spent, lost: was.growth }
      } else if was.growth == 1000 and has_room {
        after.stage == :pupa and after.seconds == 0 and has_only_shone(before, after)
      } else {
        has_lived_as_larva(before, after)
      }
      :pupa => is_timed(before, after, 20, :adult) and has_only_shone(before, after)
      :adult => is_timed(before, after, 10, :bred)
        and if after.stage == :bred {
          is_now.spent == Spending { ..was.spent, passed_on: was.reserve + was.growth }
        } else {
          identical(is_now, was) and after.nest == before.nest
        }
      :starved | :bred => identical(after, before)
    }
}

spec fn is_timed(before: Glowworm, after: Glowworm, seconds: Int, next: Stage) -> Bool {
  if before.seconds + 1 == seconds {
    after.stage == next and after.seconds == 0
  } else {
    after.stage == before.stage and after.seconds == before.seconds + 1
  }
}

// It has stayed in place, and paid for the light that it showed, if any, and for nothing else.
spec fn has_only_shone(before: Glowworm, after: Glowworm) -> Bool {
  has_paid_for_a_second(before.body, after.body)
    and after.body.spot == before.body.spot
    and after.body.lines == [shortest_line; line_count]
    and identical(after.memory, before.memory)
}

// It has all that it began with and no more, and remembers no catch.
spec fn Glowworm.is_untouched(self) -> Bool {
  @body.reserve == @body.yolk
    and @body.meals == 0
    and @memory.last_catch is none
    and @memory.fullness == 0
}

spec fn has_lived_as_larva(before: Glowworm, after: Glowworm) -> Bool {
  after.stage == :larva
    and after.seconds == (if before.body.reserve == 0 { before.seconds + 1 } else { 0 })
    and has_paid_for_a_second(before.body, after.body)
    and (after.body.lamp == 0) == (after.body.reserve == 0)
    and after.memory.waited <= before.memory.waited + 1
    and after.memory.last_catch == before.memory.last_catch
    and after.memory.nature == before.memory.nature
    and (before.memory.waited >= before.memory.nature.patience
      or after.body.spot == before.body.spot)
}

// The rules for the time between its seconds. It spends nothing and stays where it is, and only a
// larva's own catch can change its reserve, its growth or its memory.
pub spec fn has_only_fished(before: Glowworm, after: Glowworm) -> Bool {
  (was, is_now) = (before.body, after.body)
  is_at_same_point_in_life(before, after)
    and is_now.spot == was.spot
    and is_now.lamp == was.lamp
    and is_now.yolk == was.yolk
    and is_now.spent.light == was.spent.light
    and is_now.spent.silk == was.spent.silk
    and is_now.spent.crawling == was.spent.crawling
    and beads_gained(was, is_now) == 0
    and if is_now.meals == was.meals {
      is_now.reserve == was.reserve
        and is_now.growth == was.growth
        and is_now.spent == was.spent
        and identical(after.memory, before.memory)
    } else {
      before.stage == :larva
        and is_now.meals > was.meals
        and is_now.reserve > 0
        and after.memory.waited == 0
        and after.memory.last_catch == was.spot
    }
}

pub spec fn is_at_same_point_in_life(before: Glowworm, after: Glowworm) -> Bool {
  after.stage == before.stage
    and after.seconds == before.seconds
    and after.is_waiting_for_room == before.is_waiting_for_room
    and after.nest == before.nest
    and after.parent == before.parent
    and after.first_egg == before.first_egg
}

// What a second does to a larva that has the cave to itself. Only a claim uses this.
pub fn lived_alone(worm: Glowworm, dice: Rng) -> (Body, Memory) {
  var body = worm.body, memory = worm.memory, own_dice = dice
  memory.live(edit body, edit own_dice)
  (body, memory)
}

// ## Living

// Any second of its life but an adult's last, which is `lay`.
pub fn Glowworm.live(edit self, has_room: Bool, edit dice: Rng) {
  proved require not @is_about_to_lay()

  claim has_lived_a_second(old self, self, has_room)
  claim if old @stage == :larva and @stage == :larva {
    identical((@body, @memory), lived_alone(old self, old dice))
  }

  match @stage {
    :egg => @live_as_egg()
    :larva => @live_as_larva(has_room, edit dice)
    :pupa => @live_as_pupa(edit dice)
    :adult => @seconds += 1
    :starved | :bred => {}
  }
}

fn Glowworm.live_as_egg(edit self) {
  proved require @stage == :egg

  @seconds += 1
  if @seconds < egg_seconds { return }

  @memory.shine(edit @body)
  (@stage, @seconds) = (:larva, 0)
}

fn Glowworm.live_as_larva(edit self, has_room: Bool, edit dice: Rng) {
  proved require @stage == :larva

  is_grown = @body.growth == full_growth
  @seconds = if @body.reserve == 0 { @seconds + 1 } else { 0 }
  if @seconds == starving_seconds {
    @body.drop_lines()
    @body.lose_growth()
    (@stage, @seconds) = (:starved, 0)
  } else if is_grown and has_room {
    @body.drop_lines()
    @body.shine(pupa_lamp)
    (@stage, @seconds) = (:pupa, 0)
  } else {
    @memory.live(edit @body, edit dice)
  }

  @is_waiting_for_room = is_grown and @stage == :larva
}

fn Glowworm.live_as_pupa(edit self, edit dice: Rng) {
  proved require @stage == :pupa

  @seconds += 1
  if @seconds < pupa_seconds {
    @body.shine(pupa_lamp)
  } else {
    @body.shine(0)
    @nest = @body.spot.pick_within(flying_range, edit dice)
    (@stage, @seconds) = (:adult, 0)
  }
}

pub fn Glowworm.landing_place(self, drift: Drift) -> Spot {
  Spot.nearest_to(@nest.x + drift.across, @nest.y + drift.down)
}

pub spec fn has_settled(before: Glowworm, after: Glowworm, drift: Drift) -> Bool {
  after.nest.is_nearest_to(before.nest.x + drift.across, before.nest.y + drift.down)
}

// An adult settles, shares all that it has among its eggs, and dies.
pub fn Glowworm.lay(
  edit self,
  id: Size,
  first_egg: Size,
  drift: Drift,
  edit dice: Rng,
) -> [Glowworm; clutch_size] {
  proved require @is_about_to_lay()

  claim every has_room: Bool { has_lived_a_second(old self, self, has_room) }
  claim @first_egg == first_egg and is_clutch_of(self, id, result)
  claim has_settled(old self, self, drift)

  @nest = @landing_place(drift)
  @body.pass_on()
  (@stage, @seconds, @first_egg) = (:bred, 0, first_egg)
  [@egg(0, id, edit dice), @egg(1, id, edit dice), @egg(2, id, edit dice)]
}

// It will hatch hungry, since it has never had a meal to be content with.
fn Glowworm.egg(self, order: Size, id: Size, edit dice: Rng) -> Glowworm {
  share = (@body.spent.passed_on + clutch_size - 1 - order) / clutch_size
  spot = @nest.pick_within(laying_range, edit dice)
  memory = Memory(Nature.all[dice.below(Nature.all.size)], waited: instinct.contentment)
  Glowworm { body: Body(spot, share), memory, stage: :egg, nest: spot, parent: id }
}

// Three new eggs near the nest have all that was passed on. Odd units have gone to the first laid.
pub spec fn is_clutch_of(parent: Glowworm, id: Int, eggs: [Glowworm]) -> Bool {
  eggs.size == 3
    and eggs[0].body.yolk + eggs[1].body.yolk + eggs[2].body.yolk == parent.body.spent.passed_on
    and eggs[2].body.yolk <= eggs[1].body.yolk <= eggs[0].body.yolk <= eggs[2].body.yolk + 1
    and every egg in eggs {
      egg.stage == :egg
        and egg.seconds == 0
        and egg.parent == id
        and parent.nest.is_within(40, egg.body.spot)
    }
}

pub fn Glowworm.eat(edit self) {
  proved require @stage == :larva

  @body.eat()
  @memory.note_catch(@body.spot)
}

pub fn Glowworm.cut(edit self, line: LineNumber, keep: Beads) { @body.cut(line, keep) }
