// The movement of the cave's air.
import shading { Vec2, sin, smoothstep, vec2 }
import ./space { step_seconds }

const most_gusts = 40
const fastest: F32 = 520

// A round puff of moving air, which travels along with itself and dies away.
pub data Gust { at: Vec2, velocity: Vec2, radius: F32, lifetime: F32, age: F32 = 0 }

// Its share of the wind at a place, from 0.0 to 1.0.
fn Gust.hold_on(self, at: Vec2) -> F32 {
  nearness = max(1 - (at - @at).length_squared() / (@radius * @radius), 0)
  nearness * nearness * smoothstep(@lifetime, @lifetime * 0.5, @age)
}

// Where gusts overlap they're averaged, so no pile of them blows harder than its strongest.
pub fn blowing_at(gusts: [Gust], at: Vec2) -> Vec2 {
  var sum = Vec2.zero(), total_hold: F32 = 0
  for gust in gusts {
    hold = gust.hold_on(at)
    sum += gust.velocity * hold
    total_hold += hold
  }

  sum / max(total_hold, 1)
}

pub type Air { pub readonly gusts: List<Gust> = [], time: F64 = 0.0 }

pub fn Air.new() -> Air { Air {} }

pub fn Air.step(edit self) {
  @time += step_seconds
  for edit gust in @gusts {
    gust.at += gust.velocity * step_seconds
    gust.age += step_seconds
  }

  @gusts.retain(gust => gust.age < gust.lifetime)
}

// The cave breathes, slowly, even when nothing disturbs it.
pub fn Air.wind_at(self, at: Vec2) -> Vec2 {
  vec2(sin(F32(@time) * 0.7 - at.x * 0.006 + at.y * 0.011) * 4, 0) + blowing_at(@gusts, at)
}

// If there's no room, the gust that's nearest its end goes, which is seldom the oldest.
fn Air.add(edit self, gust: Gust) {
  if @gusts.size == most_gusts {
    @gusts.sort_by(other => other.age - other.lifetime)
    _ = @gusts.pop()
  }

  @gusts.push(gust)
}

// A short puff, as from a waved hand.
pub fn Air.puff(edit self, at: Vec2, velocity: Vec2) {
  limited = velocity * (fastest / max(velocity.length(), fastest))
  @add(Gust { at, velocity: limited, radius: 135, lifetime: 1.1 })
}

// A draft that comes in at one side and crosses the whole cave. A positive speed is to the right.
pub fn Air.sweep(edit self, speed: F32) {
  for row in 0..3 {
    behind = 200 + F32(row % 2) * 120
    at = vec2(if speed > 0 { -behind } else { space.width + behind }, 90 + F32(row) * 215)
    @add(Gust { at, velocity: vec2(speed, 0), radius: 290, lifetime: 3400 / max(speed.abs(), 100) })
  }
}
