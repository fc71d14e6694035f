// A midge, which flies toward light and can't see silk, unless the viewer meant it for one larva.
import random { Rng }
import shading { Vec2, clamp, cos, mix, sin, smoothstep, vec2 }
import ./air { Air }
import ./approach
import ./colony { Colony }
import ./silk { Silk }
import ./space { step_seconds }
import ./stars { Star }

const speed: F32 = 74
const lifetime: F32 = 26
const attention_span: F32 = 3.5

// One that's meant for a larva hurries if it wouldn't be there by this age.
const due_age: F32 = 1.4

// A lamp this far away is half as tempting as the same one close by.
const near: F32 = 170

// The dark tempts a midge as much as this much lamplight does, so a few stray where nothing shines.
const pull_of_the_dark: F64 = 55

// `id` is its number in the colony's register. It's flying toward `goal`, which is the lamp of the
// larva `lure` if it has one, and it will think again in `attention` seconds. While it's
// `meant_for` a larva, that's its lure, and its goal is on one of that larva's lines.
pub data Midge {
  id: Int,
  at: Vec2,
  velocity: Vec2,
  goal: Vec2,
  lure: Size? = none,
  attention: F32 = 0,
  age: F32 = 0,
  meant_for: Size? = none,
}

pub fn Midge.new(id: Int, at: Vec2, velocity: Vec2) -> Midge {
  Midge { id, at, velocity, goal: at }
}

pub fn Midge.for_larva(id: Int, owner: Size, silk: Silk) -> Midge {
  way = approach.first_way(silk, owner)
  velocity = (way.to - way.from).normalize_or_zero() * approach.speed
  Midge { id, at: way.from, velocity, goal: way.to, lure: owner, meant_for: owner }
}

// It fades in as it sets out, and out as it finds a crack to leave by.
pub fn Midge.presence(self) -> F32 {
  smoothstep(-0.1, 0.2, @age) * smoothstep(lifetime, lifetime - 2, @age)
}

pub fn Midge.has_left(self) -> Bool { @age >= lifetime }

// The larva whose lamp it has nearly reached. A catch by any other is a theft.
pub fn Midge.host(self) -> Size? {
  if (@goal - @at).length() < 120 { @lure } else { none }
}

pub fn Midge.advance(
  edit self,
  colony: Colony,
  silk: Silk,
  stars: [Star],
  weather: Air,
  edit dice: Rng,
) {
  claim @id == old @id

  // It's meant for the same larva for just as long as that is one, and never for another.
  claim every owner: Size {
    (@meant_for == owner) == (old @meant_for == owner and colony.worms[owner].stage() == :larva)
  }

  if @meant_for is some(owner) and colony.worms[owner].stage() == :larva {
    // The cave's slow breathing counts as still air.
    @seek(approach.next_goal(silk, owner, @at, @age), air.blowing_at(weather.gusts, @at))
  } else {
    @meant_for = none
    @fly(stars, colony.living, weather.wind_at(@at), edit dice)
  }
}

// It doesn't flutter, and turns quickly, since a line is a small thing to hit.
fn Midge.seek(edit self, goal: Vec2, draft: Vec2) {
  @age += step_seconds
  @goal = goal
  ahead = goal - @at
  haste = clamp(ahead.length() / max(due_age - @age, 0.4), approach.speed, speed)
  @steer(ahead.normalize_or_zero() * haste + draft, agility: 12)
}

// `living` says which of the stars are still there.
pub fn Midge.fly(edit self, stars: [Star], living: Set<Size>, wind: Vec2, edit dice: Rng) {
  claim @id == old @id

  @age += step_seconds

  // Once it has set off, it keeps to its goal until it gets there.
  if @age < 1 or @dazzle() > 0 { @attention -= step_seconds }
  if @attention <= 0 { @choose_goal(stars, living, edit dice) }

  @steer(@course() + @flutter() + wind)
}

fn Midge.steer(edit self, wanted: Vec2, agility: F32 = 3.5) {
  @velocity += (wanted - @velocity) * (step_seconds * agility)
  @at += @velocity * step_seconds
  @at.y = min(@at.y, space.height)
}

// From 0.0 to 1.0, as it comes up to its goal.
fn Midge.dazzle(self) -> F32 { smoothstep(65, 25, (@goal - @at).length()) }

// From 0.0 among the threads to 1.0 over the water.
fn Midge.openness(self) -> F32 { smoothstep(520, 660, @at.y) }

// It gets under its goal while it's still in open air, and then climbs straight up.
fn Midge.course(self) -> Vec2 {
  ahead = @goal - @at
  climb = mix(1, smoothstep(150, 20, ahead.x.abs()), @openness() * 0.85)
  vec2(clamp(ahead.x * 1.4, -speed * 1.3, speed * 1.3), clamp(ahead.y * 2, -speed, speed) * climb)
}

// It dances over the water and around a lamp, and flies straighter on the way between.
fn Midge.flutter(self) -> Vec2 {
  quirks = space.random_pair(@id)
  phase = @age * (2.2 + quirks.x * 2.4) + quirks.y * 60
  dance = vec2(sin(phase) + sin(phase * 2.7) * 0.6, cos(phase * 1.3) + sin(phase * 3.1) * 0.6)
  dance.times(vec2(4 + @openness() * 60 + @dazzle() * 55, 45))
}

// Each lamp's chance goes with how bright it looks, so a cluster draws midges by its combined glow.
// From over the water, the whole height of the roof looks equally far.
fn Midge.choose_goal(edit self, stars: [Star], living: Set<Size>, edit dice: Rng) {
  @attention = attention_span * (0.6 + F32(dice.float()) * 0.8)
  foreshortening = vec2(1, 1 - @openness()) / near
  lamps = living.keys().filter(id => stars[id].stage.has_lamp)
  var pulls = lamps.map(id => {
    star = stars[id]
    F64(star.glow * star.scale / (1 + (star.at - @at).times(foreshortening).length_squared()))
  })

  pulls.push(pull_of_the_dark)
  if dice.weighted(pulls) is some(choice) and lamps.get(choice) is some(id) {
    (@goal, @lure) = (stars[id].at, id)
  } else {
    x = (@at.x + F32(dice.between(-300, 300))).clamp(30, space.width - 30)
    (@goal, @lure) = (vec2(x, F32(dice.between(30, 330))), none)
  }
}
