fn Air.wait(edit self, seconds: Int) {
  for _ in 0..seconds * space.steps_per_second { @step() }
}

test "a puff blows where it's made, and dies away" {
  var air = Air()
  air.puff(vec2(400, 200), vec2(-300, 0))
  expect air.wind_at(vec2(400, 200)).x < -290 and air.wind_at(vec2(900, 200)).length() < 5
  air.wait(2)
  expect air.gusts.is_empty()
}

test "no amount of waving makes a gale" (waves: List<(i16, i16)>) {
  var air = Air()
  for _ in 0..8 {
    for (x, y) in waves { air.puff(vec2(400, 200), vec2(F32(x), F32(y))) }
  }

  expect air.wind_at(vec2(400, 200)).length() < fastest + 5 and air.gusts.size <= most_gusts
}

test "a draft crosses from one side to the other" {
  var air = Air()
  air.sweep(380)
  air.wait(1)
  expect air.wind_at(vec2(180, 90)).x > 300 and air.wind_at(vec2(1600, 90)).length() < 5
  air.wait(4)
  expect air.wind_at(vec2(180, 90)).length() < 5 and air.wind_at(vec2(1700, 90)).x > 250
}

test "a draft still crosses if the viewer waves quickly for a second" {
  var air = Air()
  air.sweep(380)
  for step in 0..space.steps_per_second {
    air.puff(vec2(F32(step) * 22, 900), vec2(400, 0))
    air.step()
  }

  air.wait(4)
  expect air.wind_at(vec2(1700, 90)).x > 250
}
