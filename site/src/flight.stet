// An adult's way through the air, from where it hung to where it lays its eggs.
import math { pi }
import shading { Vec2, direction, sin, smoothstep, vec2 }
import ./air { Air }
import ./glowworm { Drift, adult_seconds, most_drift }
import ./roof { Spot }
import ./space { place_of, step_seconds }

// It struggles against a draft, and so goes along at this much of its speed.
const yielding: F32 = 0.5

const circling_radius: F32 = 26

// It keeps this far from the cave's edges, so that it's never half out of sight.
const clearance: F32 = 16

// `carried` is how far drafts have taken it.
pub data Flight { seconds: F32 = 0, carried: Vec2 = Vec2.zero() }

// The cave's slow breathing counts as still air, so only gusts carry it.
pub fn Flight.advance(edit self, at: Vec2, weather: Air) {
  @seconds += step_seconds
  @carried += air.blowing_at(weather.gusts, at) * (yielding * step_seconds)
  @carried *= most_drift / max(@carried.length(), most_drift)
}

pub fn Flight.drift(self) -> Drift { Drift { across: whole(@carried.x), down: whole(@carried.y) } }

// This rounds toward zero, so that a drift never comes out longer than it is.
fn whole(distance: F32) -> Int {
  distance.trunc().to_int() else panic("the wind isn't a number")
}

// It circles on its way, and if it has been blown off the roof, it turns back as its time runs out.
pub fn Flight.place(self, hung_at: Spot, goal: Spot, seed: F32) -> Vec2 {
  progress = @seconds / adult_seconds
  blown = place_of(hung_at).mix(place_of(goal), smoothstep(0, 1, progress)) + @carried
  settling = blown.mix(place_of(@drift().landing_place(goal)), smoothstep(0.7, 1, progress))
  circling = direction(@seconds * (1.5 + seed) + seed * 60) * (sin(progress * pi) * circling_radius)
  (settling + circling).max(vec2(clearance, clearance))
    .min(vec2(space.width, space.height) - clearance)
}
