import shading { vec2 }

const level = Segment { from: vec2(0, 0), to: vec2(10, 0) }

test "a place is as far from a segment as from the nearest part of it" {
  expect [vec2(4, 3), vec2(-3, 4), vec2(12, 0)].map(at => level.distance_to(at)) == [3, 5, 2]
  expect Segment { from: vec2(1, 1), to: vec2(1, 1) }.distance_to(vec2(4, 5)) == 5
}

test "segments that cross have a negative gap, and one that stops short doesn't" {
  expect level.gap_to(Segment { from: vec2(5, -2), to: vec2(5, 2) }) < 0
  expect level.gap_to(Segment { from: vec2(5, 2), to: vec2(5, 9) }) == 2
  expect level.gap_to(Segment { from: vec2(13, -2), to: vec2(13, 2) }) == 3
}
