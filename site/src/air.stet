// The movement of the cave's air.
import shading { Vec2, sin, vec2 }
import ./space

pub type Air { time: F64 = 0.0 }

pub fn Air.new() -> Air { Air {} }

pub fn Air.step(edit self) { @time += space.step_seconds }

// The cave breathes, slowly, even when nothing disturbs it.
pub fn Air.wind_at(self, at: Vec2) -> Vec2 {
  vec2(sin(F32(@time) * 0.7 - at.x * 0.006 + at.y * 0.011) * 4, 0)
}
