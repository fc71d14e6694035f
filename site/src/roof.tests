import ./helpers { spot }

test "the roof reaches lower at the sides than over the middle of the river" {
  expect is_on_roof(100, 500) and is_on_roof(880, 390)
  expect not is_on_roof(880, 500) and not is_on_roof(100, 700) and not is_on_roof(-5, 100)
}

test "a stride goes straight toward its goal, and doesn't overshoot" {
  expect spot(100, 100).toward(spot(200, 50), 4) == spot(104, 98)
  expect spot(100, 100).toward(spot(102, 99), 4) == spot(102, 99)
}

test "there's no way across the open air under the arch" {
  expect spot(300, 520).toward(spot(1460, 520), 200) is none
}

test "each stride gains its whole length on the goal" (across: i8, down: i8, stride: u8) {
  (from, goal) = (spot(500, 200), spot(500 + Int(across), 200 + Int(down)))
  next = from.toward(goal, stride) else panic("all of this is roof")
  expect next.distance_to(goal) == max(from.distance_to(goal) - stride, 0)
}

test "the nearest place on the roof is straight in from a wall, and up and aside from the arch" {
  expect Spot.nearest_to(500, 200) == spot(500, 200)
  expect Spot.nearest_to(2000, 200) == spot(1736, 200) and Spot.nearest_to(-50, -50) == spot(24, 24)
  expect Spot.nearest_to(880, 600) == spot(880, 396) and Spot.nearest_to(100, 800) == spot(100, 540)
  expect Spot.nearest_to(500, 600).x < 470
}
