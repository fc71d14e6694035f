// How a larva spends its reserve. It knows only its own body and its own catches, since nothing
// here is given a neighbor or a midge to look at.
import random { Rng }
import ./body { Beads, Body, Brightness, LineNumber, brightest, has_paid_for_a_second, line_count }
import ./roof { Spot }

// For this many seconds after a meal, a larva is content with what it's doing.
pub const contentment = 14

// Below this reserve, it keeps only a glimmer and starts nothing new.
pub const poverty = 70

// It leaves only if it has enough for the journey, and for new lines at the end of it.
pub const travel_fund = 130

// It explores this far from where it is, and aims this close to a catch that it's going back to.
const exploring_range = 70
const homing_range = 20

const stride = 5
const travel_length: Beads = 5
const fullest = 1000

// Larvae differ in what they try first when they're hungry. `extra_light` is added to a hungry
// one's lamp, `reach` is how long it spins its longest line, and `patience` is how many seconds it
// waits for a catch before it gives a spot up.
pub table Nature | extra_light: Int | reach: Beads | patience: Int {
  beacon         | 3                | 14           | 75
  weaver         | 0                | 26           | 90
  rover          | 1                | 17           | 35
}

pub type Mood = feasting | luring | spinning | creeping | saving | dark

// `fullness` rises with each meal and then fades. `waited` counts the seconds that it has fished
// here without a catch, from `contentment` if it arrived hungry. `goal` is where it's creeping to.
pub type Memory {
  pub readonly nature: Nature,
  pub readonly fullness: Int where 0 <= it <= fullest = 0,
  pub readonly waited: Size = 0,
  pub readonly last_catch: Spot? = none,
  pub readonly goal: Spot? = none,
}
  // A larva never abandons a spot until its patience has run out.
  claim @goal is none or @waited >= @nature.patience

pub fn Memory.new(nature: Nature, waited: Size = 0) -> Memory { Memory { nature, waited } }

// A catch is the best evidence that a spot is good, so it ends any journey.
pub fn Memory.note_catch(edit self, at: Spot) {
  claim @waited == 0 and @goal is none and @last_catch == at and @nature == old @nature
  claim @fullness > old @fullness or @fullness == fullest

  @fullness = min(@fullness + 300, fullest)
  @waited = 0
  @last_catch = at
  @goal = none
}

pub fn Memory.mood(self, body: Body) -> Mood {
  if body.reserve == 0 { return :dark }
  if @goal is not none { return :creeping }
  if body.reserve < poverty { return :saving }
  if @waited < contentment { return :feasting }
  if @line_to_spin(body) is not none { :spinning } else { :luring }
}

spec fn Memory.is_worth_trying(self, goal: Spot, here: Spot) -> Bool {
  here.distance_to(goal) <= exploring_range
    or (@last_catch is some(caught_at) and caught_at.distance_to(goal) <= homing_range)
}

// One second of a larva's life.
pub fn Memory.live(edit self, edit body: Body, edit dice: Rng) {
  claim has_paid_for_a_second(old body, body)

  // It never jumps across the roof, and loses silk only by moving.
  claim (old body.spot).distance_to(body.spot) <= stride
  claim if body.spot == old body.spot {
    every line in 0..line_count { body.lines[line] >= (old body.lines)[line] }
  }

  // Living never feeds a larva, and it glows for exactly as long as it has anything left.
  claim body.meals == old body.meals and body.reserve <= old body.reserve - old body.lamp
  claim (body.lamp == 0) == (body.reserve == 0)

  // It stays where the fishing has been good, and wherever it can't afford to leave. Its patience
  // runs out no faster than time passes.
  claim @waited <= old @waited + 1 and @last_catch == old @last_catch and @nature == old @nature
  claim if old @waited < old @nature.patience { body.spot == old body.spot }
  claim if old body.reserve == 0 { body.spot == old body.spot and body.lines == old body.lines }

  // It keeps to a goal until it stops, and only sets out for somewhere near or somewhere it has
  // fed.
  claim if @goal is some(goal) {
    if old @goal is none { @is_worth_trying(goal, body.spot) } else { old @goal == goal }
  }

  // It moves only on a journey, and tries the spot where that ends for at least 20 seconds.
  claim if old @goal is none { body.spot == old body.spot }
  claim if old @goal is not none and @goal is none { @waited + 20 <= @nature.patience }

  @shine(edit body)
  @fullness = @fullness * 39 / 40
  if @goal is some(goal) {
    @creep(edit body, goal)
    return
  }

  @waited += 1
  if @waited >= @nature.patience and body.reserve >= travel_fund {
    @goal = @choose_goal(body.spot, edit dice)
  } else if body.reserve >= poverty and @line_to_spin(body) is some(line) {
    body.spin(line)
  }
}

pub fn Memory.shine(self, edit body: Body) { body.shine(@wanted_light(body)) }

// Light is an investment, so a larva that has been eating well makes more of it.
fn Memory.wanted_light(self, body: Body) -> Brightness {
  claim result >= 1

  if @goal is not none or body.reserve < poverty { return 1 }

  hunger = if @waited >= contentment and body.reserve >= travel_fund {
    @nature.extra_light
  } else {
    0
  }

  min(1 + body.reserve / 170 + @fullness / 140 + hunger, brightest)
}

// The line that's furthest short of the length that it wants. Hunger makes it want more, and a
// full larva hardly bothers.
fn Memory.line_to_spin(self, body: Body) -> LineNumber? {
  longest = min(12 - @fullness / 70 + max(@waited - contentment, 0), @nature.reach)
  var neediest: LineNumber? = none, most_missing = 0
  for line in 0..line_count {
    missing = longest * (4 - line) / 4 - body.lines[line]
    if missing > most_missing { (neediest, most_missing) = (line, missing) }
  }

  neediest
}

// It tries somewhere near, or somewhere near its last catch if it has strayed from there and done
// no better. This is none if that turns out to be off the roof, and it thinks again a second later.
fn Memory.choose_goal(self, here: Spot, edit dice: Rng) -> Spot? {
  remembered = @last_catch else here
  (around, spread) = if remembered != here and dice.below(3) == 0 {
    (remembered, homing_range)
  } else {
    (here, exploring_range)
  }

  Spot.at(around.x + dice.between(-spread, spread), around.y + dice.between(-spread, spread))
}

// It can't drag long lines over the rock, so moving costs it most of its silk as well.
fn Memory.creep(edit self, edit body: Body, goal: Spot) {
  has_moved =
    body.spot.toward(goal, stride) is some(next) and next != body.spot and body.crawl(next)
  if has_moved {
    for line in 0..line_count { body.cut(line, max(body.lines[line] - 3, travel_length)) }
  }

  // It's still hungry when it arrives, but gives the new spot a fair trial.
  if not has_moved or body.spot == goal {
    @goal = none
    @waited = contentment
  }
}
