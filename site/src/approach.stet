// How a midge that's meant for one larva gets to its lines.
import math { tau }
import shading { Vec2, direction, saturate, vec2 }
import ./colony { LineId }
import ./larva { line_count }
import ./silk { Silk }
import ./space { step_seconds }
import ./thread { Thread, piece_count }

// It flies this slowly, so that the viewer sees it arrive.
pub const speed: F32 = 28

// It starts between these distances from the nearest of the lines, and this far within the walls.
const least_gap: F32 = 23
const most_gap: F32 = 25
const wall_gap: F32 = 5

// It sets out for this much of the top of a line, which hardly moves when the rest is hauled in.
const top_length: F32 = 12

const bearing_count = 48

// No line is expected to keep its course for longer than this many seconds.
const foresight: F32 = 1.2

pub data Segment { from: Vec2, to: Vec2 }

fn Segment.length(self) -> F32 { (@to - @from).length() }

fn Segment.distance_to(self, at: Vec2) -> F32 {
  span = @to - @from
  along = saturate((at - @from).dot(span) / max(span.length_squared(), 0.0001))
  (@from + span * along - at).length()
}

// How far ahead a midge looks, if it's to fly all the way along this.
fn Segment.seconds(self) -> F32 { min(@length() / speed, foresight) }

fn piece_of(hanging: Thread, piece: Int) -> Segment {
  Segment { from: hanging.now.joint(piece), to: hanging.now.joint(piece + 1) }
}

fn velocity_of(hanging: Thread, along: F32) -> Vec2 {
  (hanging.now.point(along) - hanging.before.point(along)) / step_seconds
}

// A point on one of the larva's lines.
data Aim { at: Vec2, velocity: Vec2 }

fn Aim.new(hanging: Thread, along: F32) -> Aim {
  Aim { at: hanging.now.point(along), velocity: velocity_of(hanging, along) }
}

// The way to where it will be by the time that the midge is there.
fn Aim.way_from(self, from: Vec2) -> Segment {
  Segment { from, to: @at + @velocity * Segment { from, to: @at }.seconds() }
}

fn lines_of(silk: Silk, owner: Size) -> List<Thread> {
  List.filled_by(line_count, number => silk.thread(LineId { owner, number }))
}

fn aims_at_top(hanging: Thread) -> List<Aim> {
  top = min(top_length / hanging.length, 1)
  List.filled_by(4, k => Aim(hanging, top * (F32(k) + 0.5) / 4))
}

// Where a midge for this larva starts, and what it first makes for.
pub fn first_way(silk: Silk, owner: Size) -> Segment {
  lines = lines_of(silk, owner)
  pieces = lines.flat_map(hanging => List.filled_by(piece_count, piece => piece_of(hanging, piece)))
  lines.flat_map(aims_at_top)
      .flat_map(aim => {
        List.filled_by(bearing_count, k => aim.way_from(back_off(aim.at, bearing(k), pieces)))
      })
      .filter(way => is_in_plain_sight(way.from))
      .min_by(way => way.length())
    else panic("there's always room straight below an anchor")
}

fn bearing(number: Int) -> Vec2 { direction(F32(number) * tau / F32(bearing_count)) }

// The first place in one direction that's far enough from every piece. No stride is long enough to
// take it too far from the nearest.
fn back_off(from: Vec2, outward: Vec2, pieces: [Segment]) -> Vec2 {
  var at = from
  loop {
    var gap = most_gap
    for piece in pieces { gap = min(gap, piece.distance_to(at)) }
    if gap >= least_gap { return at }
    at += outward * (most_gap - gap)
  }
}

fn is_in_plain_sight(at: Vec2) -> Bool {
  wall_gap <= at.x <= space.width - wall_gap and wall_gap <= at.y
}

// What a midge that's on its way to this larva makes for now.
pub fn next_goal(silk: Silk, owner: Size, from: Vec2) -> Vec2 {
  ways = lines_of(silk, owner).flat_map(aims_at_top).map(aim => aim.way_from(from))
  ways.min_by(way => way.length())?.to else panic("a larva has lines")
}
