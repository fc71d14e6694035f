import random
import ./helpers { dark_for, family, grown, live_for, spot }

// Only this file may write a glowworm's fields, so the fixtures in helpers.tests come through here.
pub fn edit_body(edit worm: Glowworm, change: fn(edit Body)) { change(edit worm.body) }

test "a larva dies when it has been dark for 60 seconds, and its growth is lost" {
  var worm = dark_for(59)
  expect (worm.stage(), worm.body.growth, worm.body.spent.lost) == (:larva, 160, 0)

  live_for(edit worm, 1)
  expect (worm.stage(), worm.body.growth, worm.body.spent.lost) == (:starved, 0, 160)

  dead = copy worm
  live_for(edit worm, 120)
  expect worm == dead
}

test "a meal in the last second saves it, and restarts the count" {
  var worm = dark_for(59)
  worm.eat()
  expect (worm.body.reserve, worm.body.growth) == (260, 160)

  while worm.body.reserve > 0 { live_for(edit worm, 1) }
  live_for(edit worm, 59)
  expect worm.stage() == :larva
  live_for(edit worm, 1)
  expect worm.stage() == :starved
}

test "a grown larva pupates at its next second, hangs for 20 with a lamp of 3, and flies for 10" {
  var worm = grown()
  expect worm.body.lines != [3, 3, 3]
  for second in 0..20 {
    live_for(edit worm, 1)
    expect (worm.stage(), worm.body.lamp, worm.body.reserve) == (:pupa, 3, 990 - second * 3)
    expect worm.body.spot == spot(500, 200) and worm.body.lines == [3, 3, 3]
  }

  for _ in 0..10 {
    expect not worm.is_about_to_lay()
    live_for(edit worm, 1)
    expect (worm.stage(), worm.body.lamp, worm.body.reserve) == (:adult, 0, 930)
  }

  expect worm.is_about_to_lay()
}

test "eggs share all that their parent had, and after 15 seconds are lit larvae with no past" {
  (parent, eggs) = family()
  expect parent.stage() == :bred and parent.body.spent.passed_on == 1930
  for order, share in [644, 643, 643] {
    var young = copy eggs[order]
    live_for(edit young, 14)
    expect (young.stage(), young.body.lamp, young.body.reserve) == (:egg, 0, share)

    live_for(edit young, 1)
    expect (young.stage(), young.body.yolk, young.body.reserve) == (:larva, share, share)
    expect young.body.lamp > 0 and young.body.lines == [3, 3, 3] and young.body.growth == 0
    expect young.memory.last_catch is none and young.mood() != :feasting
  }
}

test "a larva that waited for room until it was dark can still breed, and its pupa doesn't starve" {
  var worm = grown(), dice = random.new(1)
  while worm.body.reserve > 0 { live_for(edit worm, 1, has_room: false) }
  live_for(edit worm, 58, has_room: false)

  var too_late = copy worm
  live_for(edit too_late, 1, has_room: false)
  live_for(edit too_late, 1)
  expect too_late.stage() == :starved and too_late.body.spent.lost == 1000

  live_for(edit worm, 20)
  expect worm.stage() == :pupa and worm.body.lamp == 0
  live_for(edit worm, 10)
  expect worm.lay(0, 1, Drift {}, edit dice).map(egg => Int(egg.body.yolk)) == [334, 333, 333]
}

test "chance sends adults every way, and gives their eggs every nature" {
  var dice = random.new(1), eggs = List<Glowworm>()
  var pupa = grown()
  live_for(edit pupa, 20)
  for _ in 0..300 {
    var worm = copy pupa
    for _ in 0..10 { worm.live(true, edit dice) }
    eggs.extend(worm.lay(0, 1, Drift {}, edit dice))
  }

  for nature in Nature.all {
    expect 250 < eggs.count(egg => egg.memory.nature == nature) < 350
  }

  expect 380 < eggs.count(egg => egg.body.spot.x < 500) < 520
  expect 380 < eggs.count(egg => egg.body.spot.y < 200) < 520
  expect eggs.count(egg => egg.body.spot.distance_to(spot(500, 200)) > 100) > 20
}
