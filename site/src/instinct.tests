import random
import ./body { Energy, Spending }
import ./helpers { spot }

// A larva with no cave around it.
type Loner { memory: Memory, body: Body, dice: Rng }

fn Loner.new(nature: Nature, yolk: Energy, seed: u8 = 1) -> Loner {
  Loner { memory: Memory(nature), body: Body(spot(500, 200), yolk), dice: random.new(seed) }
}

fn Loner.fast(edit self, seconds: Int) {
  for _ in 0..seconds { @memory.live(edit @body, edit @dice) }
}

fn Loner.eat(edit self) {
  @body.eat()
  @memory.note_catch(@body.spot)
}

fn Loner.mood(self) -> Mood { @memory.mood(@body) }

test "recent meals make a brighter lamp than the same reserve does without them" {
  var fed = Loner(:weaver, 200), unfed = Loner(:weaver, 720)
  fed.eat()
  fed.eat()
  fed.fast(1)
  unfed.fast(1)
  expect fed.body.reserve == unfed.body.reserve
  expect fed.body.lamp > unfed.body.lamp
}

test "a hungry beacon turns up its lamp, and a hungry weaver spins more line" {
  var beacon = Loner(:beacon, 900), weaver = Loner(:weaver, 900)
  beacon.fast(contentment)
  content_lamp = beacon.body.lamp
  expect beacon.body.lines[0] <= 12
  beacon.fast(1)
  expect beacon.body.lamp > content_lamp

  beacon.fast(45)
  weaver.fast(contentment + 46)
  expect beacon.body.lines == [14, 10, 7] and weaver.body.lines == [26, 19, 13]
  expect beacon.body.spent.light > weaver.body.spent.light
}

test "a larva that keeps catching midges never moves" (nature: Nature, seed: u8) {
  var loner = Loner(nature, 500, seed)
  for _ in 0..10 {
    loner.fast(30)
    loner.eat()
  }

  expect loner.body.spent.crawling == 0
}

test "a larva that catches nothing creeps away, and leaves its long lines behind" {
  var loner = Loner(:rover, 900)
  loner.fast(Nature.rover.patience - 1)
  expect loner.body.spot == spot(500, 200) and loner.body.lines[0] > 10

  loner.fast(4)
  expect loner.mood() == :creeping
  expect loner.body.spot != spot(500, 200) and loner.body.lines[0] < 10
}

test "a catch on the way ends the journey" {
  var loner = Loner(:rover, 900)
  loner.fast(Nature.rover.patience + 2)
  loner.eat()
  caught_at = loner.body.spot
  loner.fast(10)
  expect loner.mood() == :feasting and loner.body.spot == caught_at
}

test "a starved larva goes dark, and one midge lights it again" (nature: Nature, seed: u8) {
  var loner = Loner(nature, 300, seed)
  loner.fast(301)
  expect loner.mood() == :dark and loner.body.lamp == 0

  loner.eat()
  loner.fast(1)
  expect loner.body.lamp > 1
}

// Where each of 300 rovers first sets out for, when it has had no luck at (500, 200).
fn first_goals(last_catch: Spot?) -> List<Spot> {
  var dice = random.new(1)
  List.filled_by(300, _ => {
    var memory = Memory { nature: :rover, waited: Nature.rover.patience, last_catch }
    var body = Body(spot(500, 200), 500)
    memory.live(edit body, edit dice)
    memory.goal else panic("it stayed")
  })
}

fn count_within(goals: [Spot], distance: Int, center: Spot) -> Int {
  goals.count(goal => goal.distance_to(center) <= distance)
}

test "a larva that has strayed heads back to its last catch one time in three" {
  goals = first_goals(spot(650, 150))
  homing = count_within(goals, 20, spot(650, 150))
  expect 75 < homing < 125 and count_within(goals, 70, spot(500, 200)) == 300 - homing
}

test "a larva with no better place to remember explores all around it" {
  for last_catch in [none, some(spot(500, 200))] {
    goals = first_goals(last_catch)
    expect count_within(goals, 70, spot(500, 200)) == 300
    expect count_within(goals, 20, spot(500, 200)) < 45
    expect 120 < goals.count(goal => goal.x < 500) < 180
    expect 120 < goals.count(goal => goal.y < 200) < 180
  }
}

// How many of 200 rovers, which began well fed, leave home and later fish there again.
fn homecomings(has_caught_there: Bool) -> Int {
  var count = 0
  for seed in 0..200 {
    var loner = Loner(:rover, 1000, u8(seed)), has_strayed = false
    if has_caught_there { loner.eat() }
    for _ in 0..300 {
      loner.fast(1)
      distance = loner.body.spot.distance_to(spot(500, 200))
      if distance > 30 { has_strayed = true }
      if has_strayed and distance <= 20 and loner.memory.goal is none {
        count += 1
        break
      }
    }
  }

  count
}

test "larvae creep back to where they've caught something, far more often than by chance" {
  expect homecomings(has_caught_there: true) > max(homecomings(has_caught_there: false) * 3, 60)
}

test "a rover gives up soonest and a weaver last, each just as its patience ends" {
  for (nature, seconds) in [(Nature.rover, 35), (:beacon, 75), (:weaver, 90)] {
    var loner = Loner(nature, 1000)
    loner.fast(seconds - 1)
    expect loner.mood() != :creeping
    loner.fast(1)
    expect loner.mood() == :creeping
  }
}

test "a larva gives the spot that it arrives at a fair trial" (seed: u8) {
  var loner = Loner(:rover, 1000, seed)
  loner.fast(Nature.rover.patience)
  goal = loner.memory.goal else panic("it stayed")
  loner.fast(max(goal.distance_to(loner.body.spot).ceil_div(stride), 1))
  expect loner.body.spot == goal and loner.memory.goal is none

  loner.fast(20)
  expect loner.body.spot == goal and loner.memory.goal is none
}

test "a nearly empty larva keeps a glimmer, and neither spins nor sets out" (nature: Nature) {
  var loner = Loner(nature, poverty - 1)
  loner.memory.waited = nature.patience
  loner.fast(60)
  expect loner.mood() == :saving and loner.body.spent == Spending { light: 59 }
}

// The lamp that a contented weaver sets, with this reserve and this memory of meals.
fn lamp_for(reserve: Energy, fullness: Int, goal: Spot? = none) -> Int {
  waited = if goal is none { 0 } else { Nature.weaver.patience }
  var memory = Memory { nature: :weaver, fullness, waited, goal }, dice = random.new(1)
  var body = Body(spot(500, 200), reserve)
  memory.live(edit body, edit dice)
  body.lamp
}

test "the lamp rises with the reserve and with recent meals, but a traveler keeps a glimmer" {
  expect [100, 400, 700, 1000].map(reserve => lamp_for(reserve, 0)) == [1, 3, 5, 6]
  expect [0, 300, 600, 1000].map(fullness => lamp_for(1000, fullness)) == [6, 8, 10, 12]
  expect lamp_for(1000, 1000, goal: spot(600, 200)) == 1
}

test "a meal is half forgotten in half a minute" {
  var loner = Loner(:weaver, 700)
  loner.eat()
  loner.fast(30)
  expect 120 < loner.memory.fullness < 150
}

test "a larva that's full of midges hardly bothers to spin" {
  var full = Loner(:weaver, 1000), unfed = Loner(:weaver, 1000)
  for _ in 0..4 { full.eat() }
  full.fast(10)
  unfed.fast(10)
  expect full.body.spent.silk == 0 and unfed.body.spent.silk == 30
}

test "a larva sets out only if it has its travel fund" {
  reserve = each(travel_fund - 1, travel_fund)
  var loner = Loner(:rover, reserve)
  loner.memory.waited = Nature.rover.patience
  loner.fast(1)
  expect (loner.mood() == :creeping) == (reserve == travel_fund)
}
