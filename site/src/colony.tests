import random
import ./helpers { spot }
import ./larva { midge_energy }

fn three_neighbors() -> Colony {
  var colony = Colony()
  for k in 0..3 {
    colony.settle(spot(500 + k * 10, 200), 100, :weaver, waited: 20)
  }

  colony
}

fn touch(owner: Size, moment: Int) -> Touch {
  Touch { line: LineId { owner, number: 0 }, moment, along: 500 }
}

fn meals(colony: Colony) -> List<Int> { colony.worms.map(worm => Int(worm.body.meals)) }

test "only the owner of the first line eats, and only it remembers a catch" {
  var colony = three_neighbors()
  midge = colony.hatch()
  expect colony.award(midge, [touch(0, 700), touch(1, 200), touch(2, 450)]) == touch(1, 200)
  expect colony.worms.map(worm => Int(worm.body.reserve)) == [100, 100 + midge_energy, 100]
  expect colony.worms.map(worm => Int(worm.memory.waited)) == [20, 0, 20]
}

test "a midge that touches two lines at once is still one meal" {
  var colony = three_neighbors()
  midge = colony.hatch()
  _ = colony.award(midge, [touch(2, 300), touch(0, 300)])
  expect meals(colony) == [0, 0, 1]
}

test "a midge that has been eaten, has escaped or never hatched feeds nobody" {
  var colony = three_neighbors()
  eaten = colony.hatch()
  escaped = colony.hatch()
  _ = colony.award(eaten, [touch(0, 0)])
  colony.let_escape(escaped)
  for midge in [eaten, escaped, 99] { expect colony.award(midge, [touch(1, 0)]) is none }

  expect meals(colony) == [1, 0, 0] and colony.escaped == 1
}

test "a midge that touches nothing flies on" {
  var colony = three_neighbors()
  midge = colony.hatch()
  expect colony.award(midge, []) is none
  expect colony.flying.has(midge)
}

test "a dead larva's lines catch nothing, and its meals stay on the register" {
  var colony = three_neighbors(), dice = random.new(1)
  _ = colony.award(colony.hatch(), [touch(1, 0)])
  while colony.living.has(1) { colony.live(1, edit dice) }

  midge = colony.hatch()
  expect colony.award(midge, [touch(1, 200)]) is none
  expect colony.award(midge, [touch(1, 200), touch(2, 450)]) == touch(2, 450)
  expect meals(colony) == [0, 1, 1] and colony.hatched == 2
}
