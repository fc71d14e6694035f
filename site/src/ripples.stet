// Rings on the river, where a midge has risen or something has fallen in.
import shading { Vec2 }
import ./space

pub const ripple_seconds: F32 = 3

// `size` is how far it will spread.
pub data Ripple { at: Vec2, size: F32, age: F32 = 0 }

pub fn spread(edit ripples: List<Ripple>) {
  for edit ripple in ripples { ripple.age += space.step_seconds }
  ripples.retain(ripple => ripple.age < ripple_seconds)
}
