// The shape of the cave, in whole numbers. x runs right and y runs down, from the top left corner.
import random { Rng }

pub const cave_width = 1760
pub const cave_height = 1000
pub const water_level = 720

// Larvae keep this far from the edges of the roof, and stay above the damp walls by the river.
const margin = 24
const damp_level = 540

// The lower edge of the roof, which is an arch over the river.
pub fn arch_y(x: Int) -> Int {
  from_middle = x - cave_width / 2
  420 + from_middle * from_middle / 2600
}

fn lowest_y(x: Int) -> Int { min(arch_y(x) - margin, damp_level) }

pub fn is_on_roof(x: Int, y: Int) -> Bool {
  claim never panics

  margin <= x <= cave_width - margin and margin <= y <= lowest_y(x)
}

// A place where a larva can cling.
pub type Spot { pub readonly x: Int, pub readonly y: Int } where is_on_roof(x, y)

pub fn Spot.at(x: Int, y: Int) -> Spot? {
  claim (result is none) == not is_on_roof(x, y)
  claim if result is some(spot) { spot.x == x and spot.y == y }

  if is_on_roof(x, y) { Spot { x, y } } else { none }
}

// The distance across or the distance down, whichever is more.
pub fn Spot.distance_to(self, other: Spot) -> Size {
  claim -result <= other.x - @x <= result and -result <= other.y - @y <= result
  claim result == (other.x - @x).abs() or result == (other.y - @y).abs()

  max((other.x - @x).abs(), (other.y - @y).abs())
}

// The spot that's `stride` nearer to the goal, or none if the straight way there leaves the roof.
pub fn Spot.toward(self, goal: Spot, stride: Size) -> Spot? {
  claim if result is some(next) { @distance_to(next) <= stride }

  distance = @distance_to(goal)
  if distance <= stride { return goal }

  Spot.at(@x + (goal.x - @x) * stride / distance, @y + (goal.y - @y) * stride / distance)
}

// The square of the distance in a straight line.
pub spec fn Spot.squared_distance_to(self, x: Int, y: Int) -> Int {
  (x - @x) * (x - @x) + (y - @y) * (y - @y)
}

pub spec fn Spot.is_within(self, reach: Int, other: Spot) -> Bool {
  @squared_distance_to(other.x, other.y) <= reach * reach
}

pub spec fn Spot.is_nearest_to(self, x: Int, y: Int) -> Bool {
  every other: Spot {
    @squared_distance_to(x, y) <= other.squared_distance_to(x, y)
  }
}

pub fn Spot.nearest_to(x: Int, y: Int) -> Spot {
  claim result.is_nearest_to(x, y)

  if Spot.at(x, y) is some(there) { return there }

  var nearest = Spot { x: margin, y: margin }
  for column in margin..cave_width - margin + 1 {
    invariant every other: Spot {
      other.x >= column or nearest.squared_distance_to(x, y) <= other.squared_distance_to(x, y)
    }

    best = Spot.nearest_in(column, y)
    if best.remoteness(x, y) < nearest.remoteness(x, y) { nearest = best }
  }

  nearest
}

fn Spot.nearest_in(column: Int, y: Int) -> Spot {
  require margin <= column <= cave_width - margin

  claim every other: Spot {
    other.x != column or (y - result.y) * (y - result.y) <= (y - other.y) * (y - other.y)
  }

  Spot { x: column, y: y.clamp(margin, lowest_y(column)) }
}

fn Spot.remoteness(self, x: Int, y: Int) -> Int { (x - @x) * (x - @x) + (y - @y) * (y - @y) }

// Any spot that's within reach of this one, each as likely as another.
pub fn Spot.pick_within(self, reach: Size, edit dice: Rng) -> Spot {
  claim @is_within(reach, result)

  loop {
    (across, down) = (dice.between(-reach, reach), dice.between(-reach, reach))
    if across * across + down * down > reach * reach { continue }
    if Spot.at(@x + across, @y + down) is some(found) { return found }
  }
}
