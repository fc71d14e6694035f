import random

test "a colony is founded with larvae of each nature, and room between them" {
  var dice = random.new(each(1..5))
  worms = found_colony(420, edit dice).worms
  for nature in Nature.all {
    expect worms.count(worm => worm.memory.nature == nature) > 100
  }

  for worm in worms {
    expect worms.count(other => other.body.spot.distance_to(worm.body.spot) <= 10) == 1
  }
}
