import random
import ./helpers { spot }

fn Glowworm.pass(edit self, seconds: Int) {
  var dice = random.new(1)
  for _ in 0..seconds { @live(edit dice) }
}

// A larva with growth of 160, which has been dark for this many seconds.
pub fn dark_for(seconds: Int) -> Glowworm {
  var worm = Glowworm.founder(spot(500, 200), 900, :weaver, 0)
  worm.eat()
  while worm.body.reserve > 0 { worm.pass(1) }
  worm.pass(seconds)
  worm
}

test "a larva dies when it has been dark for 60 seconds, and its growth is lost" {
  var worm = dark_for(59)
  expect (worm.stage, worm.body.growth, worm.body.spent.lost) == (:larva, 160, 0)

  worm.pass(1)
  expect (worm.stage, worm.body.growth, worm.body.spent.lost) == (:starved, 0, 160)

  dead = copy worm
  worm.pass(120)
  expect worm == dead
}

test "a meal in the last second saves it, and restarts the count" {
  var worm = dark_for(59)
  worm.eat()
  expect (worm.body.reserve, worm.body.growth) == (260, 160)

  while worm.body.reserve > 0 { worm.pass(1) }
  worm.pass(59)
  expect worm.stage == :larva
  worm.pass(1)
  expect worm.stage == :starved
}
