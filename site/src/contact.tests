import random
import shading { vec2 }
import ./colony { Colony, LineId }
import ./crossings
import ./helpers { spot, star_at }

// It hangs straight down from (x, y), and is 88 long.
fn thread_at(owner: Size, x: F32, y: F32) -> Thread {
  Thread(LineId { owner, number: 0 }, star_at(x, y), 20)
}

fn touches_of(threads: [Thread], from: Vec2, to: Vec2) -> List<Touch> {
  var columns = Columns()
  columns.sort(threads)
  columns.touches(threads, Segment { from, to })
}

test "touches say when in the move, and where on the thread, they happened" {
  threads = [thread_at(0, 503, 100), thread_at(1, 501, 120)]
  [far, near] =
    touches_of(threads, vec2(500, 150), vec2(504, 150)) else panic("expected two touches")
  expect near.line.owner == 1 and (near.moment - 250_000).abs() <= 20
  expect (near.along - 341).abs() <= 1
  expect far.line.owner == 0 and (far.moment - 750_000).abs() <= 20
  expect (far.along - 568).abs() <= 1
}

test "passing over, under or beside a thread isn't a touch" {
  threads = [thread_at(0, 503, 100)]
  expect touches_of(threads, vec2(500, 99), vec2(506, 99)).is_empty()
  expect touches_of(threads, vec2(500, 189), vec2(506, 189)).is_empty()
  expect touches_of(threads, vec2(502.5, 180), vec2(502.5, 110)).is_empty()
}

test "a thread that's blown across a hovering midge touches it" {
  var blown = thread_at(0, 500, 100), touch_count = 0
  for _ in 0..60 {
    blown.swing(star_at(500, 100), 20, vec2(300, 0))
    touch_count += touches_of([blown], vec2(515, 160), vec2(515, 160)).size
  }

  expect touch_count == 1
}

test "looking in columns finds the same touches as trying every thread" (seed: u16) {
  var dice = random.new(seed), threads = List<Thread>()
  for owner in 0..12 {
    (x, y) = (F32(dice.between(-10, 90)), F32(dice.between(100, 160)))
    var blown = thread_at(owner, x, y)
    for _ in 0..dice.below(30) {
      blown.swing(star_at(x, y), 20, vec2(F32(dice.between(-900, 600)), -200))
    }

    threads.push(blown)
  }

  from = vec2(F32(dice.between(-30, 100)), F32(dice.between(90, 250)))
  to = from + vec2(F32(dice.between(-40, 40)), F32(dice.between(-40, 40)))
  var everywhere = List<Touch>()
  for hanging in threads { add_touches(edit everywhere, hanging, Segment { from, to }) }

  found = touches_of(threads, from, to)
  expect found.all(touch => everywhere.has(touch)) and everywhere.all(touch => found.has(touch))
}

test "nothing gets from one side of a thread to the other untouched" (
  wind: i8,
  steps: u8,
  depth: u8,
) {
  var blown = thread_at(0, 500, 100)
  for _ in 0..steps { blown.swing(star_at(500, 100), 20, vec2(F32(wind) * 2, 0)) }

  lowest = min(blown.before.tip.y, blown.now.tip.y)
  y = 100 + (lowest - 100) * (F32(depth) + 1) / 257
  expect lowest <= 100 or not touches_of([blown], vec2(400, y), vec2(600, y)).is_empty()
}

test "a thread that's turning is still touched just under its anchor" {
  var blown = thread_at(0, 500, 100)
  for _ in 0..76 { blown.swing(star_at(500, 100), 20, vec2(122, 0)) }
  expect not touches_of([blown], vec2(400, 100.25), vec2(600, 100.25)).is_empty()
}

const hovering = Segment { from: Vec2.zero(), to: Vec2.zero() }

fn reversed(move: Segment) -> Segment { Segment { from: move.to, to: move.from } }

// It's in line with the midge when 30 t^2 - 31 t + 4 is 0, and over it only the first time.
test "a piece that sweeps over a midge, and turns to have it on the same side again, touches it" {
  upper = Segment { from: vec2(-1, -2), to: vec2(3, 1) }
  lower = Segment { from: vec2(-1, 2), to: vec2(9, 2) }
  expect crossing(hovering, upper, lower) is some((early, _)) and (early - 0.1511).abs() < 0.001
  expect crossing(hovering, reversed(upper), reversed(lower)) is some((late, _))
    and (late - 0.8489).abs() < 0.001
}

test "a piece is first touched when the slow model says, however it tumbles" (seed: u16) {
  var dice = random.new(seed)
  [a, b, c, d] = List.filled_by(4, _ => vec2(F32(dice.normal()), F32(dice.normal())) * 5)
    else panic("there are four")
  (upper, lower) = (Segment { from: a, to: b }, Segment { from: c, to: d })
  found = crossing(hovering, upper, lower)
  if crossings.moments_over_origin(upper, lower, 0).first() is some(first) {
    expect found is some((moment, _)) and moment < first + 0.001
  }

  if found is some((moment, _)) {
    expect crossings.moments_over_origin(upper, lower, 0.02)
      .any(near => (near - moment).abs() < 0.001)
  }
}

// The owner that's fed by a midge that makes this move.
fn winner(threads: [Thread], from: Vec2, to: Vec2) -> Size? {
  var neighbors = Colony()
  for _ in threads { neighbors.settle(spot(500, 100), 0, :weaver) }
  midge = neighbors.register_midge()
  neighbors.award(midge, touches_of(threads, from, to))?.line.owner
}

test "of two threads that hang a hair apart, the one that's touched first wins" {
  threads = [thread_at(0, 501.003, 100), thread_at(1, 501.001, 100)]
  expect winner(threads, vec2(500, 150), vec2(504, 150)) == 1
}

// The threads are near the cave's edge, where an F32 can tell places this close apart.
test "the nearer of two threads wins, from either side and however little nearer it is" (
  place: u8,
  gap: u8,
  is_nearer_listed_first: Bool,
  is_from_left: Bool,
) {
  left = 1 + F32(place) / 256
  right = left + (F32(gap) + 1) / 20_000
  (near, far) = if is_from_left { (left, right) } else { (right, left) }
  (first, second) = if is_nearer_listed_first { (near, far) } else { (far, near) }
  (start, end) = (vec2(0.5, 150), vec2(3.5, 150))
  threads = [thread_at(0, first, 100), thread_at(1, second, 100)]
  fed = if is_from_left { winner(threads, start, end) } else { winner(threads, end, start) }
  expect fed == if is_nearer_listed_first { 0 } else { 1 }
}
