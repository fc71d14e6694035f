test "a tall window shows the middle of the cave, from the roof to the river" {
  var camera = Camera()
  camera.resize(0.5)
  expect camera.view() == Camera2d { top_left: vec2(630, 0), size: vec2(500, 1000) }
}

test "a wide window shows all of the roof and the river" {
  var camera = Camera()
  camera.resize(2.25)
  expect camera.view() == Camera2d { top_left: vec2(-245, 0), size: vec2(2250, 1000) }
}

test "zooming keeps what's under the pointer there" {
  var camera = Camera()
  pointer = vec2(0.25, 0.2)
  camera.drag(pointer, pointer, 4)
  expect (camera.place_at(pointer) - vec2(440, 200)).length() < 0.01
  expect camera.view().size.y == 250
}

test "a glide arrives, and pulling back shows everything again" {
  var camera = Camera()
  camera.glide_to(vec2(500, 300), 5)
  for _ in 0..200 { camera.advance(1.0 / 60.0) }
  expect camera.view() == Camera2d { top_left: vec2(324, 200), size: vec2(352, 200) }

  camera.pull_back()
  for _ in 0..200 { camera.advance(1.0 / 60.0) }
  expect camera.view() == Camera().view() and not camera.is_close()
}

test "the window never shows anything outside the cave and its wings" (
  moves: List<(i8, i8, u8, u8)>,
) {
  var camera = Camera()
  for (across, down, scale, shape) in moves {
    camera.drag(vec2(0.3, 0.6), vec2(F32(across), F32(down)) / 50, F32(scale) / 64)
    camera.resize(0.2 + F32(shape) / 50)
    (first, last) = (camera.place_at(vec2(0, 0)), camera.place_at(vec2(1, 1)))
    expect first.x > -space.wings - 0.01 and last.x < space.width + space.wings + 0.01
    expect first.y > -0.01 and last.y < space.height + 0.01
  }
}
