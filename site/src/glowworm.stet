// One glowworm's life, from its first second to its last.
import random { Rng }
import ./body {
  Beads, Body, Energy, LineNumber, Spending, beads_gained, full_growth, has_paid_for_a_second,
  line_count, shortest_line,
}
import ./instinct { Memory, Mood, Nature }
import ./roof { Spot }

// The claims write these numbers out, as README.md gives them, and that's on purpose. If they named
// the constants, a slip in one would change the rule along with the code, and still be proved.
pub const clutch_size = 3
pub const adult_seconds = 10
const egg_seconds = 15
const pupa_seconds = 20
const pupa_lamp = 3

// A larva dies when it has been dark for this long.
const starving_seconds = 60

// An adult makes for somewhere this near to where it hung, and lays this near to where it settles.
const flying_range = 100
const laying_range = 40

pub const most_drift = 300

type Shift = Int where -most_drift <= it <= most_drift

// How far drafts have carried an adult.
pub data Drift { across: Shift = 0, down: Shift = 0 }
  where across * across + down * down <= most_drift * most_drift

// Where an adult that made for this goal comes down.
pub fn Drift.landing_place(self, goal: Spot) -> Spot {
  Spot.nearest_to(goal.x + @across, goal.y + @down)
}

// `places` is how much of the cave's room it takes, which includes that for any eggs to come.
pub table Stage | is_alive: Bool | has_lamp: Bool | places: Size {
  egg           | true           | false          | 1
  larva         | true           | true           | 1
  pupa          | true           | true           | 3
  adult         | true           | false          | 3
  starved       | false          | false          | 0
  bred          | false          | false          | 0
}

// Where a glowworm is in its life, with what only that stage has. An `age` is how many seconds it
// has been at its stage. A larva `is_waiting_for_room` if it would have pupated at its last second,
// but found none. An adult makes for its `goal`, and drafts may carry it to another `nest`.
pub type Life =
  | egg(age: Size)
  | larva(dark_seconds: Size, is_waiting_for_room: Bool)
  | pupa(age: Size)
  | adult(age: Size, goal: Spot)
  | starved
  | bred(nest: Spot, first_egg: Size)

const new_larva = Life.larva(0, false)

pub type Glowworm {
  pub readonly body: Body,
  pub readonly memory: Memory,
  pub readonly life: Life,
  pub readonly parent: Size? = none,
}
  claim if @life is :egg(age) { age < 15 and @is_untouched() }
  claim if @life is :larva(dark_seconds, _) { dark_seconds < 60 }
  claim if @life is :larva(_, true) { @body.growth == 1000 }
  claim if @life is :pupa(age) { age < 20 and @body.lamp == min(3, @body.reserve) }
  claim if @life is :adult(age, goal) { age < 10 and @body.spot.is_within(100, goal) }
  claim if @stage() != :larva { @body.lines == [shortest_line; line_count] }
  claim if not @stage().has_lamp { @body.lamp == 0 }
  claim if not @stage().is_alive { @body.reserve == 0 and @body.growth == 0 }
  claim if @stage() != :starved { @body.spent.lost == 0 }
  claim if @stage() != :bred { @body.spent.passed_on == 0 }

pub fn Glowworm.founder(spot: Spot, yolk: Energy, nature: Nature, waited: Size) -> Glowworm {
  Glowworm { body: Body(spot, yolk), memory: Memory(nature, waited), life: new_larva }
}

pub fn Glowworm.stage(self) -> Stage {
  match @life {
    :egg(_) => :egg
    :larva(_, _) => :larva
    :pupa(_) => :pupa
    :adult(_, _) => :adult
    :starved => :starved
    :bred(_, _) => :bred
  }
}

pub fn Glowworm.mood(self) -> Mood { @memory.mood(@body) }

pub fn Glowworm.is_waiting_for_room(self) -> Bool { @life is :larva(_, true) }

pub fn Glowworm.is_about_to_lay(self) -> Bool {
  @life is :adult(age, _) and age + 1 == adult_seconds
}

// ## The rules

// The rules for one second of life. `has_room` says whether the cave could take another pupa.
pub spec fn has_lived_a_second(before: Glowworm, after: Glowworm, has_room: Bool) -> Bool {
  (was, is_now) = (before.body, after.body)
  after.parent == before.parent
    and is_now.yolk == was.yolk
    and is_now.meals == was.meals
    and match before.life {
      :egg(age) => has_only_shone(before, after)
        and if age + 1 == 15 {
          after.life is :larva(0, false) and (is_now.lamp == 0) == (is_now.reserve == 0)
        } else {
          after.life is :egg(older) and older == age + 1
        }
      // Only a meal can refill a reserve, so one that's empty has been for the whole second.
      :larva(dark_seconds, _) => if was.reserve == 0 and dark_seconds + 1 == 60 {
        after.life is :starved and is_now.spent == Spending { ..was.spent, lost: was.growth }
      } else if was.growth == 1000 and has_room {
        after.life is :pupa(0) and has_only_shone(before, after)
      } else {
        after.life is :larva(now_dark, is_waiting)
          and now_dark == (if was.reserve == 0 { dark_seconds + 1 } else { 0 })
          and is_waiting == (was.growth == 1000 and not has_room)
          and has_lived_as_larva(before, after)
      }
      :pupa(age) => has_only_shone(before, after)
        and if age + 1 == 20 {
          after.life is :adult(0, _)
        } else {
          after.life is :pupa(older) and older == age + 1
        }
      :adult(age, goal) => if age + 1 == 10 {
        after.life is :bred(_, _)
          and is_now.spent == Spending { ..was.spent, passed_on: was.reserve + was.growth }
      } else {
        after.life is :adult(older, same_goal)
          and older == age + 1
          and same_goal == goal
          and identical(is_now, was)
      }
      :starved | :bred(_, _) => identical(after, before)
    }
}

// It has stayed in place, and paid for the light that it showed, if any, and for nothing else.
spec fn has_only_shone(before: Glowworm, after: Glowworm) -> Bool {
  has_paid_for_a_second(before.body, after.body)
    and after.body.spot == before.body.spot
    and after.body.lines == [shortest_line; line_count]
    and identical(after.memory, before.memory)
}

// It has all that it began with and no more, and remembers no catch.
spec fn Glowworm.is_untouched(self) -> Bool {
  @body.reserve == @body.yolk
    and @body.meals == 0
    and @memory.last_catch is none
    and @memory.fullness == 0
}

spec fn has_lived_as_larva(before: Glowworm, after: Glowworm) -> Bool {
  has_paid_for_a_second(before.body, after.body)
    and (after.body.lamp == 0) == (after.body.reserve == 0)
    and after.memory.waited <= before.memory.waited + 1
    and after.memory.last_catch == before.memory.last_catch
    and after.memory.nature == before.memory.nature
    and (before.memory.waited >= before.memory.nature.patience
      or after.body.spot == before.body.spot)
}

// The rules for the time between its seconds. It spends nothing and stays where it is, and only a
// larva's own catch can change its reserve, its growth or its memory.
pub spec fn has_only_fished(before: Glowworm, after: Glowworm) -> Bool {
  (was, is_now) = (before.body, after.body)
  is_at_same_point_in_life(before, after)
    and is_now.spot == was.spot
    and is_now.lamp == was.lamp
    and is_now.yolk == was.yolk
    and is_now.spent.light == was.spent.light
    and is_now.spent.silk == was.spent.silk
    and is_now.spent.crawling == was.spent.crawling
    and beads_gained(was, is_now) == 0
    and if is_now.meals == was.meals {
      is_now.reserve == was.reserve
        and is_now.growth == was.growth
        and is_now.spent == was.spent
        and identical(after.memory, before.memory)
    } else {
      before.stage() == :larva
        and is_now.meals > was.meals
        and is_now.reserve > 0
        and after.memory.waited == 0
        and after.memory.last_catch == was.spot
    }
}

pub spec fn is_at_same_point_in_life(before: Glowworm, after: Glowworm) -> Bool {
  after.life == before.life and after.parent == before.parent
}

// What a second does to a larva that has the cave to itself. Only a claim uses this.
pub fn lived_alone(worm: Glowworm, dice: Rng) -> (Body, Memory) {
  var body = worm.body, memory = worm.memory, own_dice = dice
  memory.live(edit body, edit own_dice)
  (body, memory)
}

// ## Living

// Any second of its life but an adult's last, which is `lay`.
pub fn Glowworm.live(edit self, has_room: Bool, edit dice: Rng) {
  proved require not @is_about_to_lay()

  claim has_lived_a_second(old self, self, has_room)
  claim if old @stage() == :larva and @stage() == :larva {
    identical((@body, @memory), lived_alone(old self, old dice))
  }

  match copy @life {
    :egg(age) => @live_as_egg(age)
    :larva(dark_seconds, _) => @live_as_larva(dark_seconds, has_room, edit dice)
    :pupa(age) => @live_as_pupa(age, edit dice)
    :adult(age, goal) => @life = :adult(age + 1, goal)
    :starved | :bred(_, _) => {}
  }
}

fn Glowworm.live_as_egg(edit self, age: Size) {
  proved require @life == :egg(age)

  if age + 1 < egg_seconds {
    @life = :egg(age + 1)
  } else {
    @memory.shine(edit @body)
    @life = new_larva
  }
}

fn Glowworm.live_as_larva(edit self, dark_seconds: Size, has_room: Bool, edit dice: Rng) {
  proved require @life == :larva(dark_seconds, @is_waiting_for_room())

  is_grown = @body.growth == full_growth
  now_dark = if @body.reserve == 0 { dark_seconds + 1 } else { 0 }
  if now_dark == starving_seconds {
    @body.drop_lines()
    @body.lose_growth()
    @life = :starved
  } else if is_grown and has_room {
    @body.drop_lines()
    @body.shine(pupa_lamp)
    @life = :pupa(0)
  } else {
    @memory.live(edit @body, edit dice)
    @life = :larva(now_dark, is_waiting_for_room: is_grown)
  }
}

fn Glowworm.live_as_pupa(edit self, age: Size, edit dice: Rng) {
  proved require @life == :pupa(age)

  if age + 1 < pupa_seconds {
    @body.shine(pupa_lamp)
    @life = :pupa(age + 1)
  } else {
    @body.shine(0)
    @life = :adult(0, goal: @body.spot.pick_within(flying_range, edit dice))
  }
}

// An adult has laid at the nearest place on the roof to where it was carried.
pub spec fn has_settled(before: Glowworm, after: Glowworm, drift: Drift) -> Bool {
  before.life is :adult(_, goal)
    and after.life is :bred(nest, _)
    and nest.is_nearest_to(goal.x + drift.across, goal.y + drift.down)
}

pub spec fn Glowworm.has_first_egg(self, id: Int) -> Bool {
  @life is :bred(_, first_egg) and first_egg == id
}

// An adult settles, shares all that it has among its eggs, and dies.
pub fn Glowworm.lay(
  edit self,
  id: Size,
  first_egg: Size,
  drift: Drift,
  edit dice: Rng,
) -> [Glowworm; clutch_size] {
  proved require @is_about_to_lay()

  claim every has_room: Bool { has_lived_a_second(old self, self, has_room) }
  claim @has_first_egg(first_egg) and is_clutch_of(self, id, result)
  claim has_settled(old self, self, drift)

  :adult(_, goal) = @life else panic("only an adult lays")
  nest = drift.landing_place(goal)
  @body.pass_on()
  @life = :bred(nest, first_egg)
  [@egg(0, id, nest, edit dice), @egg(1, id, nest, edit dice), @egg(2, id, nest, edit dice)]
}

// It will hatch hungry, since it has never had a meal to be content with.
fn Glowworm.egg(self, order: Size, id: Size, nest: Spot, edit dice: Rng) -> Glowworm {
  share = (@body.spent.passed_on + clutch_size - 1 - order) / clutch_size
  spot = nest.pick_within(laying_range, edit dice)
  memory = Memory(Nature.all[dice.below(Nature.all.size)], waited: instinct.contentment)
  Glowworm { body: Body(spot, share), memory, life: :egg(0), parent: id }
}

// Three new eggs near the nest have all that was passed on. Odd units have gone to the first laid.
pub spec fn is_clutch_of(parent: Glowworm, id: Int, eggs: [Glowworm]) -> Bool {
  parent.life is :bred(nest, _)
    and eggs.size == 3
    and eggs[0].body.yolk + eggs[1].body.yolk + eggs[2].body.yolk == parent.body.spent.passed_on
    and eggs[2].body.yolk <= eggs[1].body.yolk <= eggs[0].body.yolk <= eggs[2].body.yolk + 1
    and every egg in eggs {
      egg.life is :egg(0) and egg.parent == id and nest.is_within(40, egg.body.spot)
    }
}

pub fn Glowworm.eat(edit self) {
  proved require @stage() == :larva

  @body.eat()
  @memory.note_catch(@body.spot)
}

pub fn Glowworm.cut(edit self, line: LineNumber, keep: Beads) { @body.cut(line, keep) }
