// A slow, plain way to find the threads that a move crosses, to check contact.stet against.
// It tries every thread, and watches each piece of it through many slices of the step.
import shading { Vec2 }
import ./colony { LineId }
import ./segment { Segment }
import ./thread { Curve, Thread, piece_count }

const slices = 400

// `moment` is how far through the step it happened, from 0.0 to 1.0.
pub data Crossing { line: LineId, moment: F32 }

// Each piece, and the step itself, is taken to run on past its ends by `overhang` of its length, or
// to stop short of them if that's negative.
pub fn crossings(threads: [Thread], move: Segment, overhang: F32) -> List<Crossing> {
  var found = List<Crossing>()
  leeway = (move.to - move.from).length() + 20
  for hanging in threads {
    if (hanging.now.anchor.x - move.from.x).abs() > hanging.length + leeway { continue }
    if (hanging.now.anchor.y - move.from.y).abs() > hanging.length + leeway { continue }

    for piece in 0..piece_count {
      (upper, lower) = (seen_from(move, hanging, piece), seen_from(move, hanging, piece + 1))
      for moment in moments_over_origin(upper, lower, overhang) {
        found.push(Crossing { line: hanging.line, moment })
      }
    }
  }

  found
}

// When a piece whose ends make these moves passes over (0, 0).
pub fn moments_over_origin(upper: Segment, lower: Segment, overhang: F32) -> List<F32> {
  (least, most) = (
    upper.from.min(upper.to).min(lower.from).min(lower.to),
    upper.from.max(upper.to).max(lower.from).max(lower.to),
  )
  if least.x > 1 or least.y > 1 or most.x < -1 or most.y < -1 { return [] }

  slice_length = (1 + 2 * overhang) / F32(slices)
  var moments = List<F32>()
  for slice in 0..slices {
    start = F32(slice) * slice_length - overhang
    end = F32(slice + 1) * slice_length - overhang
    was = place(upper, start).cross(place(lower, start))
    now = place(upper, end).cross(place(lower, end))
    if (was > 0) == (now > 0) { continue }

    moment = start + (end - start) * was / (was - now)
    (top, bottom) = (place(upper, moment), place(lower, moment))
    along = top.dot(top - bottom) / (top - bottom).length_squared()
    if -overhang <= along <= 1 + overhang { moments.push(moment) }
  }

  moments
}

fn place(move: Segment, moment: F32) -> Vec2 { move.from + (move.to - move.from) * moment }

// How a joint moves, as it's seen by whatever is making the move.
fn seen_from(move: Segment, hanging: Thread, joint: Int) -> Segment {
  Segment {
    from: offset_of(hanging.before, joint, move.from),
    to: offset_of(hanging.now, joint, move.to),
  }
}

fn offset_of(curve: Curve, joint: Int, origin: Vec2) -> Vec2 {
  down = F32(joint) / F32(piece_count)
  up = 1 - down
  (curve.anchor - origin) * (up * up)
    + (curve.bend - origin) * (2 * up * down)
    + (curve.tip - origin) * (down * down)
}
