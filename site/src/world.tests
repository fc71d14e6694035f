fn World.run(edit self, seconds: Int) {
  for _ in 0..seconds * steps_per_second { @step() }
}

test "every larva pays for its light once a second" {
  var world = World(1)
  before = world.colony
  world.run(1)
  for id, worm in world.colony.worms {
    was = before.worms[id].body
    expect worm.body.spent.light == was.spent.light + was.lamp
  }
}

test "a star keeps up with its larva as it creeps" {
  var world = World(1)
  world.run(10)
  expect world.colony.worms.any(worm => worm.body.spent.crawling > 30)
  for id, star in world.stars {
    expect (star.at - space.place_of(world.colony.worms[id].body.spot)).length() < 10
  }
}
