// Pieces of line that have come off, and are falling to the river. They catch nothing.
import random { Rng }
import shading { Vec2, vec2 }
import ./air { Air }
import ./ripples { Ripple }
import ./space { step_seconds }
import ./stars { Star }
import ./thread { Curve, Offcut }

// A scrap was cut from a knot, or dropped whole by a larva that pupated or died.
pub type Origin = knot | dropped_line

// It will meet the river at `splash_y`.
pub data Scrap {
  curve: Curve,
  length: F32,
  owner: Size,
  origin: Origin,
  splash_y: F32,
  velocity: Vec2 = Vec2.zero(),
}

pub fn add(
  edit scraps: List<Scrap>,
  offcuts: [Offcut],
  origin: Origin,
  stars: [Star],
  edit dice: Rng,
) {
  for loose in offcuts {
    // What hung overhead falls close to the viewer.
    nearness = max(460 - stars[loose.owner].at.y, 0) * (0.3 + F32(dice.float()) * 0.2)
    splash_y = space.water_y + 10 + nearness
    scraps.push(Scrap {
      curve: loose.curve,
      length: loose.length,
      owner: loose.owner,
      origin,
      splash_y,
    })
  }
}

pub fn fall(edit scraps: List<Scrap>, air: Air, edit ripples: List<Ripple>) {
  for edit scrap in scraps {
    scrap.fall(air.wind_at(scrap.curve.bend))
    if scrap.has_landed() { ripples.push(Ripple { at: scrap.curve.tip, size: 60 }) }
  }

  scraps.retain(scrap => not scrap.has_landed())
}

// It gathers itself up into a drop as it falls.
fn Scrap.fall(edit self, wind: Vec2) {
  @velocity += (wind * 0.5 + vec2(0, 170) - @velocity) * (step_seconds * 0.9)
  tip = @curve.tip + @velocity * step_seconds
  shrinking = 1 - step_seconds * 0.45
  @length *= shrinking
  @curve = Curve {
    anchor: tip + (@curve.anchor - @curve.tip) * shrinking,
    bend: tip + (@curve.bend - @curve.tip) * shrinking,
    tip,
  }
}

fn Scrap.has_landed(self) -> Bool { @curve.tip.y >= @splash_y }
