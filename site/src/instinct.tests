import random
import ./helpers { spot }
import ./larva { Energy }

type Life { memory: Memory, body: Larva, dice: Rng }

fn Life.new(nature: Nature, yolk: Energy, seed: u8 = 1) -> Life {
  Life { memory: Memory(nature), body: Larva(spot(500, 200), yolk), dice: random.new(seed) }
}

fn Life.fast(edit self, seconds: Int) {
  for _ in 0..seconds { @memory.live(edit @body, edit @dice) }
}

fn Life.eat(edit self) {
  @body.eat()
  @memory.note_catch(@body.spot)
}

fn Life.mood(self) -> Mood { @memory.mood(@body) }

test "recent meals make a brighter lamp than the same reserve does without them" {
  var fed = Life(:weaver, 200), unfed = Life(:weaver, 720)
  fed.eat()
  fed.eat()
  fed.fast(1)
  unfed.fast(1)
  expect fed.body.reserve == unfed.body.reserve
  expect fed.body.lamp > unfed.body.lamp
}

test "a hungry beacon turns up its lamp, and a hungry weaver spins more line" {
  var beacon = Life(:beacon, 900), weaver = Life(:weaver, 900)
  beacon.fast(contentment)
  content_lamp = beacon.body.lamp
  expect beacon.body.lines[0] <= 12
  beacon.fast(1)
  expect beacon.body.lamp > content_lamp

  beacon.fast(45)
  weaver.fast(contentment + 46)
  expect beacon.body.lines == [14, 10, 7] and weaver.body.lines == [26, 19, 13]
  expect beacon.body.spent.light > weaver.body.spent.light
}

test "a larva that keeps catching midges never moves" (nature: Nature, seed: u8) {
  var life = Life(nature, 500, seed)
  for _ in 0..10 {
    life.fast(30)
    life.eat()
  }

  expect life.body.spent.crawling == 0
}

test "a larva that catches nothing creeps away, and leaves its long lines behind" {
  var life = Life(:rover, 900)
  life.fast(Nature.rover.patience - 1)
  expect life.body.spot == spot(500, 200) and life.body.lines[0] > 10

  life.fast(4)
  expect life.mood() == :creeping
  expect life.body.spot != spot(500, 200) and life.body.lines[0] < 10
}

test "a catch on the way ends the journey" {
  var life = Life(:rover, 900)
  life.fast(Nature.rover.patience + 2)
  life.eat()
  caught_at = life.body.spot
  life.fast(10)
  expect life.mood() == :feasting and life.body.spot == caught_at
}

test "a starved larva goes dark, and one midge lights it again" (nature: Nature, seed: u8) {
  var life = Life(nature, 300, seed)
  life.fast(301)
  expect life.mood() == :dark and life.body.lamp == 0

  life.eat()
  life.fast(1)
  expect life.body.lamp > 1
}
