import random
import ./body { midge_energy }
import ./helpers { fatten, live_out, meals_in, spot, touch }

// Only this file may write a colony's fields, so the fixtures in helpers.tests come through here.
pub fn edit_worm(edit colony: Colony, id: Size, change: fn(edit Glowworm)) {
  change(edit colony.worms[id])
}

fn three_neighbors() -> Colony {
  var colony = Colony()
  for k in 0..3 {
    colony.settle(spot(500 + k * 10, 200), 100, :weaver, waited: 20)
  }

  colony
}

test "only the owner of the first line eats, and only it remembers a catch" {
  var colony = three_neighbors()
  midge = colony.register_midge()
  expect colony.award(midge, [touch(0, 700), touch(1, 200), touch(2, 450)]) == touch(1, 200)
  expect colony.worms.map(worm => Int(worm.body.reserve)) == [100, 100 + midge_energy, 100]
  expect colony.worms.map(worm => Int(worm.memory.waited)) == [20, 0, 20]
}

test "a midge that touches two lines at once is still one meal" {
  var colony = three_neighbors()
  midge = colony.register_midge()
  _ = colony.award(midge, [touch(2, 300), touch(0, 300)])
  expect meals_in(colony) == [0, 0, 1]
}

test "a midge that has been eaten, has escaped or was never registered feeds nobody" {
  var colony = three_neighbors()
  eaten = colony.register_midge()
  escaped = colony.register_midge()
  _ = colony.award(eaten, [touch(0, 0)])
  colony.let_escape(escaped)
  for midge in [eaten, escaped, 99] { expect colony.award(midge, [touch(1, 0)]) is none }

  expect meals_in(colony) == [1, 0, 0] and colony.escaped == 1
}

test "a midge that touches nothing flies on" {
  var colony = three_neighbors()
  midge = colony.register_midge()
  expect colony.award(midge, []) is none
  expect colony.flying.has(midge)
}

test "a dead larva's lines catch nothing, and its meals stay on the register" {
  var colony = three_neighbors(), dice = random.new(1)
  _ = colony.award(colony.register_midge(), [touch(1, 0)])
  live_out(edit colony, 1, edit dice)

  midge = colony.register_midge()
  expect colony.award(midge, [touch(1, 200)]) is none
  expect colony.award(midge, [touch(1, 200), touch(2, 450)]) == touch(2, 450)
  expect meals_in(colony) == [0, 1, 1] and colony.registered == 2
}

test "with 698 in the cave, one grown larva pupates, and another waits until two have starved" {
  var colony = Colony(), dice = random.new(1)
  for _ in 0..698 { colony.settle(spot(500, 200), 100, :weaver) }
  for id in 0..2 {
    fatten(edit colony, id)
    colony.live(id, edit dice)
  }

  expect (colony.worms[0].stage(), colony.worms[1].stage(), colony.places_taken)
    == (:pupa, :larva, 700)

  was = copy colony.worms[1].body
  expect colony.award(colony.register_midge(), [touch(0, 0), touch(1, 500)]) == touch(1, 500)
  expect colony.worms[1].body.spent.spilled == was.spent.spilled + was.reserve + 260 - 1000

  for (starving, stage) in [(2, Stage.larva), (3, :pupa)] {
    live_out(edit colony, starving, edit dice)
    colony.live(1, edit dice)
    expect colony.worms[1].stage() == stage
  }

  // The room for their eggs was kept for them, and no number of the dead is used again.
  for id in 0..2 { live_out(edit colony, id, edit dice) }

  expect colony.living.size == colony.places_taken == 700
  expect colony.worms[698..].map(egg => egg.parent) == [0, 0, 0, 1, 1, 1]
}
