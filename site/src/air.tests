import ./caves { run }
import ./world { World }

fn Air.wait(edit self, seconds: Int) {
  for _ in 0..seconds * space.steps_per_second { @step() }
}

test "a puff blows where it's made, and dies away" {
  var air = Air()
  air.puff(vec2(400, 200), vec2(-300, 0))
  expect air.wind_at(vec2(400, 200)).x < -290 and air.wind_at(vec2(900, 200)).length() < 5
  air.wait(2)
  expect air.gusts.is_empty()
}

test "no amount of waving makes a gale" (waves: List<(i16, i16)>) {
  var air = Air()
  for _ in 0..8 {
    for (x, y) in waves { air.puff(vec2(400, 200), vec2(F32(x), F32(y))) }
  }

  expect air.wind_at(vec2(400, 200)).length() < fastest + 5 and air.gusts.size <= most_gusts
}

test "a draft crosses from one side to the other" {
  var air = Air()
  air.sweep(380)
  air.wait(1)
  expect air.wind_at(vec2(180, 90)).x > 300 and air.wind_at(vec2(1600, 90)).length() < 5
  air.wait(4)
  expect air.wind_at(vec2(180, 90)).length() < 5 and air.wind_at(vec2(1700, 90)).x > 250
}

test "a draft still crosses if the viewer waves quickly for a second" {
  var air = Air()
  air.sweep(380)
  for step in 0..space.steps_per_second {
    air.puff(vec2(F32(step) * 22, 900), vec2(400, 0))
    air.step()
  }

  air.wait(4)
  expect air.wind_at(vec2(1700, 90)).x > 250
}

// Each wave is so many puffs in one step, too low over the river to reach the roof.
test "waving over the river never changes the wind on the roof" (
  waves: List<(u8, i16)>,
  head_start: u8,
  is_mild: Bool,
  is_rightward: Bool,
) {
  var waved = Air()
  strength: F32 = if is_mild { 95 } else { 380 }
  waved.sweep(if is_rightward { strength } else { -strength })
  for _ in 0..head_start { waved.step() }

  var left_alone = copy waved
  for (puffs, speed) in waves {
    for _ in 0..puffs { waved.puff(vec2(880, 900), vec2(F32(speed), 0)) }
    waved.step()
    left_alone.step()
  }

  for k in 0..12 * 3 {
    at = vec2(F32(k / 3) * 160, F32(k % 3) * 250)
    expect waved.wind_at(at) == left_alone.wind_at(at)
  }
}

test "the viewer's drafts and puffs blow the way that they're sent" {
  is_rightward = each(true, false)
  way: F32 = if is_rightward { 1 } else { -1 }
  var swept = World(1), puffed = World(1)
  swept.send_draft(is_rightward)
  run(edit swept, 3s)
  expect swept.air.wind_at(vec2(880 + way * 60, 90)).x * way > 300

  puffed.puff(vec2(400, 200), vec2(way * 300, 0))
  expect puffed.air.wind_at(vec2(400, 200)).x * way > 290
}
