const owner = Star { at: vec2(500, 100), heading: vec2(1, 0), scale: 1, glow: 5, seed: 0 }
const first_line = LineId { owner: 0, number: 0 }

fn Thread.hang(edit self, seconds: Int, beads: Beads, wind: Vec2 = Vec2.zero()) {
  for _ in 0..seconds * space.steps_per_second { @swing(owner, beads, wind) }
}

test "a thread grows to the length that was paid for" {
  var thread = Thread(first_line, owner, 5)
  thread.hang(5, 20)
  expect (thread.now.tip - thread.now.anchor - vec2(0, 88)).length() < 0.5
}

test "a thread leans with the wind without stretching, and then settles" {
  var thread = Thread(first_line, owner, 20)
  thread.hang(3, 20, wind: vec2(-150, 0))
  expect thread.now.tip.x < owner.at.x - 40
  expect (thread.now.tip - thread.now.anchor).length() < 88.01

  thread.hang(10, 20)
  expect (thread.now.tip.x - thread.now.anchor.x).abs() < 0.5
}
