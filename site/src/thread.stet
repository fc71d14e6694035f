// One fishing line, as it hangs and swings. The colony says how many beads it has.
import shading { Vec2, mix, vec2 }
import ./body { Beads, shortest_line }
import ./colony { LineId }
import ./space { step_seconds }
import ./stars { Star }

pub const bead_spacing: F32 = 4.4

// A thread is drawn, and is touched, as this many straight pieces.
pub const piece_count = 8

const gravity: F32 = 330
const drag: F32 = 1.9

// The box around a thread is this much larger than it has to be, to allow for rounding.
const margin: F32 = 0.5

// A thread hangs from `anchor`, bows toward `bend`, and ends at `tip`.
pub data Curve { anchor: Vec2, bend: Vec2, tip: Vec2 }

// `along` runs from 0.0 at the anchor to 1.0 at the tip.
pub fn Curve.point(self, along: F32) -> Vec2 {
  @anchor.mix(@bend, along).mix(@bend.mix(@tip, along), along)
}

pub fn Curve.joint(self, number: Int) -> Vec2 { @point(F32(number) / F32(piece_count)) }

// The two parts that it has on either side of a point.
fn Curve.above(self, along: F32) -> Curve {
  Curve { anchor: @anchor, bend: @anchor.mix(@bend, along), tip: @point(along) }
}

fn Curve.below(self, along: F32) -> Curve {
  Curve { anchor: @point(along), bend: @bend.mix(@tip, along), tip: @tip }
}

// The sides of a box that the whole curve is inside.
fn Curve.left(self) -> F32 { min(min(@anchor.x, @bend.x), @tip.x) }
fn Curve.right(self) -> F32 { max(max(@anchor.x, @bend.x), @tip.x) }
fn Curve.top(self) -> F32 { min(min(@anchor.y, @bend.y), @tip.y) }
fn Curve.bottom(self) -> F32 { max(max(@anchor.y, @bend.y), @tip.y) }

// A length of thread that has come off its larva.
pub data Offcut { owner: Size, curve: Curve, length: F32 }

// `before` is where it was a step ago, which also gives its speed.
pub type Thread {
  pub readonly line: LineId,
  pub readonly now: Curve,
  pub readonly before: Curve,
  pub readonly length: F32,
}

pub fn Thread.new(line: LineId, owner: Star, beads: Beads) -> Thread {
  (anchor, length) = (anchor_on(owner, line), length_of(beads, owner))
  hanging = Curve { anchor, bend: anchor + vec2(0, length / 2), tip: anchor + vec2(0, length) }
  Thread { line, now: hanging, before: hanging, length }
}

// The lines are spaced out along the larva's body.
fn anchor_on(owner: Star, line: LineId) -> Vec2 {
  owner.at + owner.heading * (owner.scale * (0.8 + F32(line.number) * 5.2))
}

fn length_of(beads: Beads, owner: Star) -> F32 { F32(beads) * bead_spacing * owner.scale }

pub fn Thread.swing(edit self, owner: Star, beads: Beads, wind: Vec2) {
  @length = mix(@length, length_of(beads, owner), step_seconds * 1.3)

  // The tip carries the largest drop, so the wind moves it less, and the thread bows.
  anchor = anchor_on(owner, @line)
  bend = within(fall(@now.bend, @before.bend, wind * 1.5), anchor, @length / 2)
  tip = within(fall(@now.tip, @before.tip, wind), bend, @length / 2)
  @before = @now
  @now = Curve { anchor, bend, tip }
}

// Pulls the point at `along`, as far as the thread's length allows.
pub fn Thread.pull(edit self, along: F32, shift: Vec2) {
  pulled_tip = @now.tip + shift * along
  slack_bend = @now.bend + shift * (1 - along) * along
  @now.bend = within(within(slack_bend, pulled_tip, @length / 2), @now.anchor, @length / 2)
  @now.tip = within(pulled_tip, @now.bend, @length / 2)
}

// Cuts it back to its stub at once, and returns the part that comes off. This is none if there
// isn't half a bead to cut.
pub fn Thread.snip(edit self, owner: Star) -> Offcut? {
  stub = length_of(shortest_line, owner)
  if @length - stub < bead_spacing * owner.scale / 2 { return none }

  along = stub / @length
  offcut = Offcut { owner: @line.owner, curve: @now.below(along), length: @length - stub }

  // Where it was a step ago is cut too, or its tip would seem to have swept up the whole line.
  (@now, @before, @length) = (@now.above(along), @before.above(along), stub)
  offcut
}

pub fn Thread.as_offcut(self) -> Offcut {
  Offcut { owner: @line.owner, curve: @now, length: @length }
}

// The least and the greatest x that any of it has had during this step.
pub fn Thread.span(self) -> (F32, F32) {
  (min(@before.left(), @now.left()) - margin, max(@before.right(), @now.right()) + margin)
}

// Whether any of it may have been between these heights during this step.
pub fn Thread.reaches_between(self, top: F32, bottom: F32) -> Bool {
  top <= max(@before.bottom(), @now.bottom()) + margin
    and bottom >= min(@before.top(), @now.top()) - margin
}

// Where a drop would be after another step, if nothing held it.
fn fall(at: Vec2, before: Vec2, wind: Vec2) -> Vec2 {
  coasting = at - before
  push = (wind - coasting / step_seconds) * drag + vec2(0, gravity)
  at + coasting + push * (step_seconds * step_seconds)
}

// The nearest place to `at` that's within reach of a tether.
fn within(at: Vec2, tether: Vec2, reach: F32) -> Vec2 {
  distance = (at - tether).length()
  if distance <= reach { at } else { tether.mix(at, reach / distance) }
}
