// Helpers and fixtures for tests of one glowworm or a few. caves.tests has those for a whole cave.
import random
import shading { vec2 }
import ./colony { Colony, LineId, Touch, edit_worm }
import ./glowworm { Drift, Glowworm, edit_body }
import ./roof { Spot }
import ./stars { Star }

pub fn spot(x: Int, y: Int) -> Spot { Spot.at(x, y) else panic("({x}, {y}) isn't on the roof") }

// A larva whose first line hangs from (x, y).
pub fn star_at(x: F32, y: F32, glow: F32 = 5) -> Star {
  Star { at: vec2(x - 0.8, y), heading: vec2(1, 0), scale: 1, glow, seed: 0 }
}

// A touch of a larva's first line.
pub fn touch(owner: Size, moment: Int) -> Touch {
  Touch { line: LineId { owner, number: 0 }, moment, along: 500 }
}

pub fn meals_in(colony: Colony) -> List<Int> { colony.worms.map(worm => Int(worm.body.meals)) }

// ## One glowworm

pub fn live_for(edit worm: Glowworm, seconds: Int, has_room: Bool = true) {
  var dice = random.new(1)
  for _ in 0..seconds { worm.live(has_room, edit dice) }
}

// A larva with growth of 160, which has been dark for this many seconds.
pub fn dark_for(seconds: Int) -> Glowworm {
  var worm = Glowworm.founder(spot(500, 200), 900, :weaver, 0)
  worm.eat()
  while worm.body.reserve > 0 { live_for(edit worm, 1) }
  live_for(edit worm, seconds)
  worm
}

// With a lamp of 10, a larva that's full will have 990 after its next second.
fn turn_up_lamp(edit worm: Glowworm) { edit_body(edit worm, (edit body) => body.shine(10)) }

// A larva with long lines and full growth, which can begin as a pupa with a reserve of 990.
pub fn grown() -> Glowworm {
  var worm = Glowworm.founder(spot(500, 200), 900, :weaver, 0)
  live_for(edit worm, 30)
  turn_up_lamp(edit worm)
  while worm.body.growth < 1000 { worm.eat() }
  worm
}

// The parent and its eggs, once a grown larva has lived out its life.
pub fn family() -> (Glowworm, [Glowworm; 3]) {
  var worm = grown(), dice = random.new(1)
  live_for(edit worm, 30)
  eggs = worm.lay(0, 1, Drift {}, edit dice)
  (worm, eggs)
}

// ## One of a colony

// Feeds a larva until it has full growth, so that it can begin as a pupa with a reserve of 990.
pub fn fatten(edit colony: Colony, id: Size) {
  edit_worm(edit colony, id, (edit worm) => turn_up_lamp(edit worm))
  while colony.worms[id].body.growth < 1000 {
    _ = colony.award(colony.register_midge(), [touch(id, 0)])
  }
}

// No midge comes while the rest of its life passes, and no other glowworm's does.
pub fn live_out(edit colony: Colony, id: Size, edit dice: random.Rng) {
  while colony.living.has(id) { colony.live(id, edit dice) }
}
