// How an ordinary midge steers. It flies toward light, and can't see silk.
import random { Rng }
import shading { Vec2, clamp, cos, mix, sin, smoothstep, vec2 }
import ./space { step_seconds }
import ./stars { Star }

pub const cruising_speed: F32 = 74
pub const agility: F32 = 3.5

const attention_span: F32 = 3.5

// A lamp this far away is half as tempting as the same one close by.
const near: F32 = 170

// The dark tempts a midge as much as this much lamplight does, so a few stray where nothing shines.
const pull_of_the_dark: F64 = 55

// It's flying toward `goal`, which is the lamp of the glowworm `lure` if it has one, and it will
// think again in `attention` seconds.
pub data Roaming { goal: Vec2, lure: Size? = none, attention: F32 = 0 }

// It has yet to choose where to go from here.
pub fn Roaming.new(at: Vec2) -> Roaming { Roaming { goal: at } }

// Once it has set off, it keeps to its goal until it gets there.
pub fn Roaming.reconsider(
  edit self,
  at: Vec2,
  age: F32,
  stars: [Star],
  living: Set<Size>,
  edit dice: Rng,
) {
  if age < 1 or @dazzle(at) > 0 { @attention -= step_seconds }
  if @attention <= 0 { @choose_goal(at, stars, living, edit dice) }
}

// From 0.0 to 1.0, as it comes up to its goal.
fn Roaming.dazzle(self, at: Vec2) -> F32 { smoothstep(65, 25, (@goal - at).length()) }

// From 0.0 among the threads to 1.0 over the water.
fn openness(at: Vec2) -> F32 { smoothstep(520, 660, at.y) }

// It gets under its goal while it's still in open air, and then climbs straight up.
pub fn Roaming.course(self, at: Vec2) -> Vec2 {
  ahead = @goal - at
  climb = mix(1, smoothstep(150, 20, ahead.x.abs()), openness(at) * 0.85)
  vec2(
    clamp(ahead.x * 1.4, -cruising_speed * 1.3, cruising_speed * 1.3),
    clamp(ahead.y * 2, -cruising_speed, cruising_speed) * climb,
  )
}

// It dances over the water and around a lamp, and flies straighter on the way between.
pub fn Roaming.flutter(self, id: Int, at: Vec2, age: F32) -> Vec2 {
  quirks = space.random_pair(id)
  phase = age * (2.2 + quirks.x * 2.4) + quirks.y * 60
  dance = vec2(sin(phase) + sin(phase * 2.7) * 0.6, cos(phase * 1.3) + sin(phase * 3.1) * 0.6)
  dance.times(vec2(4 + openness(at) * 60 + @dazzle(at) * 55, 45))
}

// Each lamp's chance goes with how bright it looks, so a cluster draws midges by its combined glow.
// From over the water, the whole height of the roof looks equally far.
fn Roaming.choose_goal(edit self, at: Vec2, stars: [Star], living: Set<Size>, edit dice: Rng) {
  @attention = attention_span * (0.6 + F32(dice.float()) * 0.8)
  foreshortening = vec2(1, 1 - openness(at)) / near
  lamps = living.keys().filter(id => stars[id].stage.has_lamp)
  var pulls = lamps.map(id => {
    star = stars[id]
    F64(star.glow * star.scale / (1 + (star.at - at).times(foreshortening).length_squared()))
  })

  pulls.push(pull_of_the_dark)
  if dice.weighted(pulls) is some(choice) and lamps.get(choice) is some(id) {
    (@goal, @lure) = (stars[id].at, id)
  } else {
    x = (at.x + F32(dice.between(-300, 300))).clamp(30, space.width - 30)
    (@goal, @lure) = (vec2(x, F32(dice.between(30, 330))), none)
  }
}
