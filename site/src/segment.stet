// A straight line between two places, such as a piece of a thread or one step of a midge's flight.
import shading { Vec2, saturate }

pub data Segment { from: Vec2, to: Vec2 }

// `along` runs from 0.0 at `from` to 1.0 at `to`.
pub fn Segment.point(self, along: F32) -> Vec2 { @from.mix(@to, along) }

pub fn Segment.length(self) -> F32 { (@to - @from).length() }

pub fn Segment.distance_to(self, at: Vec2) -> F32 {
  span = @to - @from
  along = saturate((at - @from).dot(span) / max(span.length_squared(), 0.0001))
  (@from + span * along - at).length()
}

// Whether the other's ends are on opposite sides of this one's line.
fn Segment.divides(self, other: Segment) -> Bool {
  span = @to - @from
  span.cross(other.from - @from) * span.cross(other.to - @from) < 0
}

// This is negative if they cross.
pub fn Segment.gap_to(self, other: Segment) -> F32 {
  if @divides(other) and other.divides(self) { return -1 }

  min(
    min(@distance_to(other.from), @distance_to(other.to)),
    min(other.distance_to(@from), other.distance_to(@to)),
  )
}
