// How a midge that's meant for one larva steers. It feeds the owner of the first thread that it
// touches, as any midge does, so it has to find a way between the neighbors'.
import math { tau }
import shading { Vec2, clamp, direction, vec2 }
import ./body { line_count }
import ./colony { LineId }
import ./roaming { cruising_speed }
import ./segment { Segment }
import ./silk { Silk }
import ./space { step_seconds }
import ./thread { Thread, piece_count }

// It flies this slowly, so that the viewer sees it arrive, but hurries if it wouldn't be there by
// its `due_age`.
const slow_speed: F32 = 28
const due_age: F32 = 1.4

// It doesn't flutter, and turns quickly, since a line is a small thing to hit.
pub const agility: F32 = 12

// It starts between these distances from the nearest of the lines, and this far within the walls.
const least_gap: F32 = 23
const most_gap: F32 = 25
const wall_gap: F32 = 5

// It sets out for this much of the top of a line, which hardly moves when the rest is hauled in.
const top_length: F32 = 12

// If the way there closes, it can make for these points farther down.
const lower_points: [F32; 3] = [0.4, 0.65, 0.9]

// It tries starting in this many directions from each point that it might make for.
const bearing_count = 48

// It looks at the neighbors' lines that are this near, and likes to pass them by this much.
const sight: F32 = 60
const berth: F32 = 3

// It would rather not start with farther than this to fly.
const longest_way: F32 = 40

// No line is expected to keep its course for longer than this many seconds.
const foresight: F32 = 1.2

// A way is judged by the room that it leaves, less this much for each unit of its length. So of two
// that have as much room, the shorter is better.
const length_weight: F32 = 0.01

// Length counts for this much more, times the square of the midge's age, up to `most_impatience`.
// Otherwise it might waver between two targets for ever.
const impatience_weight: F32 = 0.1
const most_impatience: F32 = 2

// It's meant for the larva `owner`, and is making for `target`, on one of that larva's lines.
pub data Approach { owner: Size, target: Vec2 }

// Where a midge for this larva starts, how it's moving, and what it first makes for.
pub fn set_out(silk: Silk, owner: Size) -> (Vec2, Vec2, Approach) {
  way = first_way(silk, owner)
  (
    way.from,
    (way.to - way.from).normalize_or_zero() * slow_speed,
    Approach { owner, target: way.to },
  )
}

// Chooses its target afresh. The older it is, the less it will go out of its way.
pub fn Approach.reconsider(edit self, silk: Silk, at: Vec2, age: F32) {
  hazards = hazards_near(at, silk, @owner)
  aims = lines_of(silk, @owner).flat_map(hanging => {
    aims_at_top(hanging)
      + [aim_beside(hanging, at)]
      + lower_points.map(along => Aim(hanging, along))
  })

  impatience = min(age * age, most_impatience) * impatience_weight
  ways = aims.map(aim => aim.way_from(at))
  @target = ways.max_by(way => merit(way, hazards) - way.length() * impatience)?.to
    else panic("a larva has lines")
}

// It never flies faster than an ordinary midge.
pub fn Approach.course(self, at: Vec2, age: F32) -> Vec2 {
  ahead = @target - at
  haste = clamp(ahead.length() / max(due_age - age, 0.4), slow_speed, cruising_speed)
  ahead.normalize_or_zero() * haste
}

// ## Judging a way

// How far ahead a midge looks, if it's to fly all the way along this.
fn seconds_for(way: Segment) -> F32 { min(way.length() / slow_speed, foresight) }

fn piece_of(hanging: Thread, piece: Int) -> Segment {
  Segment { from: hanging.now.joint(piece), to: hanging.now.joint(piece + 1) }
}

fn velocity_of(hanging: Thread, along: F32) -> Vec2 {
  (hanging.now.point(along) - hanging.before.point(along)) / step_seconds
}

// A point on one of the larva's lines.
data Aim { at: Vec2, velocity: Vec2 }

fn Aim.new(hanging: Thread, along: F32) -> Aim {
  Aim { at: hanging.now.point(along), velocity: velocity_of(hanging, along) }
}

// The way to where it will be by the time that the midge is there.
fn Aim.way_from(self, from: Vec2) -> Segment {
  Segment { from, to: @at + @velocity * seconds_for(Segment { from, to: @at }) }
}

// A piece of a neighbor's line.
data Hazard { piece: Segment, velocity: Vec2 }

fn hazards_near(at: Vec2, silk: Silk, owner: Size) -> List<Hazard> {
  var found = List<Hazard>()
  for hanging in silk.threads {
    (left, right) = hanging.span()
    if hanging.line.owner == owner or right < at.x - sight or at.x + sight < left { continue }
    if not hanging.reaches_between(at.y - sight, at.y + sight) { continue }

    for number in 0..piece_count {
      piece = piece_of(hanging, number)
      if piece.distance_to(at) > sight { continue }
      middle = (F32(number) + 0.5) / F32(piece_count)
      found.push(Hazard { piece, velocity: velocity_of(hanging, middle) })
    }
  }

  found
}

// By how much a way will miss the nearest hazard, up to a full berth.
fn room_on(way: Segment, hazards: [Hazard]) -> F32 {
  seconds = seconds_for(way)
  var room = berth
  for hazard in hazards {
    as_seen_from_it = Segment { ..way, to: way.to - hazard.velocity * seconds }
    room = min(room, as_seen_from_it.gap_to(hazard.piece))
    if room < 0 { break }
  }

  room
}

fn merit(way: Segment, hazards: [Hazard]) -> F32 {
  room_on(way, hazards) - way.length() * length_weight
}

fn lines_of(silk: Silk, owner: Size) -> List<Thread> {
  List.filled_by(line_count, number => silk.thread(LineId { owner, number }))
}

fn aims_at_top(hanging: Thread) -> List<Aim> {
  top = min(top_length / hanging.length, 1)
  List.filled_by(4, k => Aim(hanging, top * (F32(k) + 0.5) / 4))
}

// The point that's about level with a midge, which can then cross the line and not follow it.
fn aim_beside(hanging: Thread, from: Vec2) -> Aim {
  down = hanging.now.tip - hanging.now.anchor
  along = (from - hanging.now.anchor).dot(down) / max(down.length_squared(), 0.0001)
  Aim(hanging, along.clamp(0.1, 0.9))
}

// ## Choosing where to start

fn first_way(silk: Silk, owner: Size) -> Segment {
  lines = lines_of(silk, owner)
  pieces = lines.flat_map(hanging => List.filled_by(piece_count, piece => piece_of(hanging, piece)))
  hazards = hazards_near(lines[1].now.anchor, silk, owner)
  lines
      .flat_map(aims_at_top)
      .flat_map(aim => {
        List.filled_by(bearing_count, k => aim.way_from(back_off(aim.at, bearing(k), pieces)))
      })
      .filter(way => is_in_plain_sight(way.from))
      .max_by(way => merit(way, hazards) - max(way.length() - longest_way, 0))
    else panic("there's always room straight below an anchor")
}

// Most are steep, since the gaps between hanging lines run up and down.
fn bearing(number: Int) -> Vec2 {
  direction(F32(number) * tau / F32(bearing_count)).times(vec2(1, 3)).normalize_or_zero()
}

// The first place in one direction that's far enough from every piece. No stride is long enough to
// take it too far from the nearest.
fn back_off(from: Vec2, outward: Vec2, pieces: [Segment]) -> Vec2 {
  var at = from
  loop {
    var gap = most_gap
    for piece in pieces { gap = min(gap, piece.distance_to(at)) }
    if gap >= least_gap { return at }
    at += outward * (most_gap - gap)
  }
}

fn is_in_plain_sight(at: Vec2) -> Bool {
  wall_gap <= at.x <= space.width - wall_gap and wall_gap <= at.y
}
