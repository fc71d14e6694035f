// Finds the threads that something touches as it moves. Whatever moves goes straight through
// each step, so its move is a Segment.
import shading { Vec2, saturate }
import ./colony { Touch }
import ./segment { Segment }
import ./space
import ./thread { Thread, piece_count }

const column_count = 110

// For each narrow column of the cave, the threads that reach into it.
pub type Columns { threads_in: List<List<Int>> }
  claim @threads_in.size == column_count

pub fn Columns.new() -> Columns {
  Columns { threads_in: List.filled(column_count, List<Int>()) }
}

fn column_at(x: F32) -> Int {
  (x * (F32(column_count) / space.width)).to_int_clamped(0, column_count - 1)
}

// Each thread is listed in every column that it reaches into, as it is now.
pub spec fn Columns.are_current(self, threads: [Thread]) -> Bool {
  every number in 0..threads.size { is_listed(@threads_in, number, threads[number]) }
}

spec fn is_listed(threads_in: [List<Int>], number: Int, hanging: Thread) -> Bool {
  every column in column_at(hanging.span().0)..=column_at(hanging.span().1) {
    column < threads_in.size and threads_in[column].has(number)
  }
}

pub fn Columns.sort(edit self, threads: [Thread]) {
  claim @are_current(threads)

  for edit column in @threads_in { column.clear() }

  for number, hanging in threads {
    invariant @threads_in.size == column_count
    invariant every done in 0..number { is_listed(@threads_in, done, threads[done]) }

    (left, right) = hanging.span()
    for column in column_at(left)..=column_at(right) {
      invariant every done in 0..number { is_listed(@threads_in, done, threads[done]) }

      @threads_in[column].push(number)
    }
  }
}

// A thread that's in two of the columns that the move crosses is listed twice.
pub fn Columns.touches(self, threads: [Thread], move: Segment) -> List<Touch> {
  proved require @are_current(threads)

  var found = List<Touch>()
  (top, bottom) = (min(move.from.y, move.to.y), max(move.from.y, move.to.y))
  for column in column_at(min(move.from.x, move.to.x))..=column_at(max(move.from.x, move.to.x)) {
    for number in @threads_in[column] {
      if not threads[number].reaches_between(top, bottom) { continue }
      add_touches(edit found, threads[number], move)
    }
  }

  found
}

// The thread moves during the step too, so one that's blown across a hovering midge catches it.
fn add_touches(edit found: List<Touch>, hanging: Thread, move: Segment) {
  var lower = move_of_joint(hanging, 0)
  for piece in 0..piece_count {
    upper = replace(edit lower, move_of_joint(hanging, piece + 1))
    (moment, down_piece) = crossing(move, upper, lower) else continue
    along = (F32(piece) + down_piece) / F32(piece_count)
    found.push(Touch { line: hanging.line, moment: millionths(moment), along: thousandths(along) })
  }
}

fn move_of_joint(hanging: Thread, joint: Int) -> Segment {
  Segment { from: hanging.before.joint(joint), to: hanging.now.joint(joint) }
}

fn thousandths(fraction: F32) -> Int { (fraction * 1000).to_int_clamped(0, 1000) }

// This is finer than the search for a crossing is, so it makes no ties of its own.
fn millionths(fraction: F32) -> Int { (fraction * 1_000_000).to_int_clamped(0, 1_000_000) }

// Which side of a piece's line a point is on, as they both move through a step. It's positive on
// the left, and goes from `start` to `end` along a parabola, which bulges by `bow`.
data Side { start: F32, end: F32, bow: F32 }

fn Side.new(point: Segment, upper: Segment, lower: Segment) -> Side {
  (old_piece, old_offset) = (lower.from - upper.from, point.from - upper.from)
  (new_piece, new_offset) = (lower.to - upper.to, point.to - upper.to)
  Side {
    start: old_piece.cross(old_offset),
    end: new_piece.cross(new_offset),
    bow: (new_offset - old_offset).cross(new_piece - old_piece),
  }
}

fn Side.is_left_at(self, moment: F32) -> Bool {
  (@start + @bow * moment) * (1 - moment) + @end * moment > 0
}

// The moment at which the parabola turns back, or the end of the step if it doesn't.
fn Side.turning_moment(self) -> F32 {
  if (@end - @start).abs() < @bow.abs() { 0.5 + (@end - @start) / (2 * @bow) } else { 1 }
}

// When the point changes sides between two moments, which have no turn between them.
fn Side.change_between(self, early: F32, late: F32) -> F32? {
  began_left = @is_left_at(early)
  if @is_left_at(late) == began_left { return none }

  var moment = (early + late) / 2, stride = (late - early) / 4
  for _ in 0..16 {
    moment += if @is_left_at(moment) == began_left { stride } else { -stride }
    stride /= 2
  }

  moment
}

// When a moving point first crosses the piece between two others, and how far along the piece it
// is. A piece that's turning can pass the point and have it back on the same side by the end of the
// step, so the two parts of the step are searched apart.
fn crossing(point: Segment, upper: Segment, lower: Segment) -> (F32, F32)? {
  side = Side(point, upper, lower)
  turn = side.turning_moment()
  if side.change_between(0, turn) is some(first)
      and along_at(first, point, upper, lower) is some(along) {
    return (first, along)
  }

  second = try side.change_between(turn, 1)
  (second, try along_at(second, point, upper, lower))
}

// How far along the piece a point on its line is, or none if it's beyond an end.
fn along_at(moment: F32, point: Segment, upper: Segment, lower: Segment) -> F32? {
  piece = lower.point(moment) - upper.point(moment)
  along = (point.point(moment) - upper.point(moment)).dot(piece) / piece.length_squared()

  // The pieces overlap a little, so that nothing slips through a joint.
  if -0.01 <= along <= 1.01 { saturate(along) } else { none }
}
