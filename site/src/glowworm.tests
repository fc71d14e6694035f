import random
import ./helpers { spot }

fn Glowworm.pass(edit self, seconds: Int, has_room: Bool = true) {
  var dice = random.new(1)
  for _ in 0..seconds { @live(has_room, edit dice) }
}

// A larva with growth of 160, which has been dark for this many seconds.
pub fn dark_for(seconds: Int) -> Glowworm {
  var worm = Glowworm.founder(spot(500, 200), 900, :weaver, 0)
  worm.eat()
  while worm.body.reserve > 0 { worm.pass(1) }
  worm.pass(seconds)
  worm
}

test "a larva dies when it has been dark for 60 seconds, and its growth is lost" {
  var worm = dark_for(59)
  expect (worm.stage, worm.body.growth, worm.body.spent.lost) == (:larva, 160, 0)

  worm.pass(1)
  expect (worm.stage, worm.body.growth, worm.body.spent.lost) == (:starved, 0, 160)

  dead = copy worm
  worm.pass(120)
  expect worm == dead
}

test "a meal in the last second saves it, and restarts the count" {
  var worm = dark_for(59)
  worm.eat()
  expect (worm.body.reserve, worm.body.growth) == (260, 160)

  while worm.body.reserve > 0 { worm.pass(1) }
  worm.pass(59)
  expect worm.stage == :larva
  worm.pass(1)
  expect worm.stage == :starved
}

// Its lamp is set to 10, so that if it's full, it will have 990 after its next second.
pub fn turn_up_lamp(edit worm: Glowworm) { worm.body.shine(10) }

fn grown() -> Glowworm {
  var worm = Glowworm.founder(spot(500, 200), 900, :weaver, 0)
  worm.pass(30)
  turn_up_lamp(edit worm)
  while worm.body.growth < 1000 { worm.eat() }
  worm
}

test "a grown larva pupates at its next second, hangs for 20 with a lamp of 3, and flies for 10" {
  var worm = grown()
  expect worm.body.lines != [3, 3, 3]
  for second in 0..20 {
    worm.pass(1)
    expect (worm.stage, worm.body.lamp, worm.body.reserve) == (:pupa, 3, 990 - second * 3)
    expect worm.body.spot == spot(500, 200) and worm.body.lines == [3, 3, 3]
  }

  for _ in 0..10 {
    expect not worm.is_about_to_lay()
    worm.pass(1)
    expect (worm.stage, worm.body.lamp, worm.body.reserve) == (:adult, 0, 930)
  }

  expect worm.is_about_to_lay()
}

// The parent and its eggs, once a grown larva has lived out its life.
pub fn family() -> (Glowworm, [Glowworm; 3]) {
  var worm = grown(), dice = random.new(1)
  worm.pass(30)
  eggs = worm.lay(0, 1, Drift {}, edit dice)
  (worm, eggs)
}

test "eggs share all that their parent had, and after 15 seconds are lit larvae with no past" {
  (parent, eggs) = family()
  expect parent.stage == :bred and parent.body.spent.passed_on == 1930
  for order, share in [644, 643, 643] {
    var young = copy eggs[order]
    young.pass(14)
    expect (young.stage, young.body.lamp, young.body.reserve) == (:egg, 0, share)

    young.pass(1)
    expect (young.stage, young.body.yolk, young.body.reserve) == (:larva, share, share)
    expect young.body.lamp > 0 and young.body.lines == [3, 3, 3] and young.body.growth == 0
    expect young.memory.last_catch is none and young.mood() != :feasting
  }
}

test "a larva that waited for room until it was dark can still breed, and its pupa doesn't starve" {
  var worm = grown(), dice = random.new(1)
  while worm.body.reserve > 0 { worm.pass(1, has_room: false) }
  worm.pass(58, has_room: false)

  var too_late = copy worm
  too_late.pass(1, has_room: false)
  too_late.pass(1)
  expect too_late.stage == :starved and too_late.body.spent.lost == 1000

  worm.pass(20)
  expect worm.stage == :pupa and worm.body.lamp == 0
  worm.pass(10)
  expect worm.lay(0, 1, Drift {}, edit dice).map(egg => Int(egg.body.yolk)) == [334, 333, 333]
}

test "chance sends adults every way, and gives their eggs every nature" {
  var dice = random.new(1), eggs = List<Glowworm>()
  var pupa = grown()
  pupa.pass(20)
  for _ in 0..300 {
    var worm = copy pupa
    for _ in 0..10 { worm.live(true, edit dice) }
    eggs.extend(worm.lay(0, 1, Drift {}, edit dice))
  }

  for nature in Nature.all {
    expect 250 < eggs.count(egg => egg.memory.nature == nature) < 350
  }

  expect 380 < eggs.count(egg => egg.body.spot.x < 500) < 520
  expect 380 < eggs.count(egg => egg.body.spot.y < 200) < 520
  expect eggs.count(egg => egg.body.spot.distance_to(spot(500, 200)) > 100) > 20
}
