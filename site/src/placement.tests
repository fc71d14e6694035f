const room = Box { left: 10, top: 10, width: 600, height: 400 }
const home = Box { left: 10, top: 160, width: 300, height: 250 }

fn ring_at(left: Int, top: Int, size: Size = 20) -> Box {
  Box { left, top, width: size, height: size }
}

test "a card stays while the ring only touches it, and then crosses to the far corner" {
  expect place(home, home, room, ring_at(310, 200)) == home
  across = place(home, home, room, ring_at(100, 200))
  expect across == Box { ..home, left: 310 }
  expect place(across, home, room, ring_at(100, 20)) == across
}

test "a card that a large ring cramps takes the roomiest side, and grows back where it is" {
  cramped = place(home, home, room, ring_at(250, 100, size: 200))
  expect cramped == Box { ..home, width: 240 }
  expect place(cramped, home, room, ring_at(280, 150, size: 100)) == cramped
  expect place(cramped, home, room, ring_at(340, 200)) == home
}

test "a card stays put in a window that grows, and is nudged in by one that shrinks" {
  ring = ring_at(500, 20)
  expect place(home, home, Box { ..room, width: 900, height: 700 }, ring) == home
  expect place(home, home, Box { ..room, height: 380 }, ring) == Box { ..home, top: 140 }
}
