// Finds the threads that something touches as it moves.
import shading { Vec2, saturate }
import ./colony { Touch }
import ./space
import ./thread { Thread, piece_count }

const column_count = 110

// A straight move, which takes one step.
pub data Move { from: Vec2, to: Vec2 }

// For each narrow column of the cave, the threads that reach into it.
pub type Columns { threads_in: List<List<Int>> }

pub fn Columns.new() -> Columns {
  Columns { threads_in: List.filled(column_count, List<Int>()) }
}

fn column_at(x: F32) -> Int {
  (x * (F32(column_count) / space.width)).to_int_clamped(0, column_count - 1)
}

pub fn Columns.sort(edit self, threads: [Thread]) {
  for edit column in @threads_in { column.clear() }

  for number, hanging in threads {
    (left, right) = hanging.span()
    for column in column_at(left)..=column_at(right) { @threads_in[column].push(number) }
  }
}

// A thread that's in two of the columns that the move crosses is listed twice.
pub fn Columns.touches(self, threads: [Thread], move: Move) -> List<Touch> {
  var found = List<Touch>()
  (top, bottom) = (min(move.from.y, move.to.y), max(move.from.y, move.to.y))
  for column in column_at(min(move.from.x, move.to.x))..=column_at(max(move.from.x, move.to.x)) {
    for number in @threads_in[column] {
      if not threads[number].reaches_between(top, bottom) { continue }
      add_touches(edit found, threads[number], move)
    }
  }

  found
}

// The thread moves during the step too, so one that's blown across a hovering midge catches it.
fn add_touches(edit found: List<Touch>, hanging: Thread, move: Move) {
  for piece in 0..piece_count {
    upper = Move { from: hanging.before.joint(piece), to: hanging.now.joint(piece) }
    lower = Move { from: hanging.before.joint(piece + 1), to: hanging.now.joint(piece + 1) }
    (moment, down_piece) = crossing(move, upper, lower) else continue
    along = (F32(piece) + down_piece) / F32(piece_count)
    found.push(Touch { line: hanging.line, moment: thousandths(moment), along: thousandths(along) })
  }
}

fn thousandths(fraction: F32) -> Int { (fraction * 1000).to_int_clamped(0, 1000) }

fn Move.at(self, moment: F32) -> Vec2 { @from.mix(@to, moment) }

// When a moving point crosses the line between two others, and how far along that line it is.
fn crossing(point: Move, upper: Move, lower: Move) -> (F32, F32)? {
  began_left = is_left_at(0, point, upper, lower)
  if is_left_at(1, point, upper, lower) == began_left { return none }

  // The line turns as the point moves, so the moment is found by halving.
  var moment: F32 = 0.5, stride: F32 = 0.25
  for _ in 0..16 {
    moment += if is_left_at(moment, point, upper, lower) == began_left { stride } else { -stride }
    stride /= 2
  }

  piece = lower.at(moment) - upper.at(moment)
  along = (point.at(moment) - upper.at(moment)).dot(piece) / piece.length_squared()

  // The pieces overlap a little, so that nothing slips through a joint.
  if -0.01 <= along <= 1.01 { (moment, saturate(along)) } else { none }
}

fn is_left_at(moment: F32, point: Move, upper: Move, lower: Move) -> Bool {
  (lower.at(moment) - upper.at(moment)).cross(point.at(moment) - upper.at(moment)) > 0
}
