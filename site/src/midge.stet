// A midge's flight. Where it wants to go is up to its errand.
import random { Rng }
import shading { Vec2, smoothstep }
import ./air { Air }
import ./approach { Approach }
import ./colony { Colony }
import ./roaming { Roaming }
import ./silk { Silk }
import ./space { step_seconds }
import ./stars { Star }

const lifetime: F32 = 26

// Once it's this near to where it's going, it counts as that larva's guest.
const guest_range: F32 = 120

// Most midges roam from lamp to lamp. One that the viewer meant for a larva approaches its lines.
pub type Errand = roaming(Roaming) | approaching(Approach)

// `id` is its number in the colony's register.
pub data Midge { id: Int, at: Vec2, velocity: Vec2, errand: Errand, age: F32 = 0 }

pub fn Midge.new(id: Int, at: Vec2, velocity: Vec2) -> Midge {
  Midge { id, at, velocity, errand: :roaming(Roaming(at)) }
}

pub fn Midge.for_larva(id: Int, owner: Size, silk: Silk) -> Midge {
  (at, velocity, plan) = approach.set_out(silk, owner)
  Midge { id, at, velocity, errand: :approaching(plan) }
}

pub fn Midge.meant_for(self) -> Size? {
  if @errand is :approaching(plan) { plan.owner } else { none }
}

// It fades in as it sets out, and out as it finds a crack to leave by.
pub fn Midge.presence(self) -> F32 {
  smoothstep(-0.1, 0.2, @age) * smoothstep(lifetime, lifetime - 2, @age)
}

pub fn Midge.has_left(self) -> Bool { @age >= lifetime }

// The larva that it has nearly reached. A catch by any other is a theft.
pub fn Midge.host(self) -> Size? {
  match @errand {
    :roaming(whim) if (whim.goal - @at).length() < guest_range => whim.lure
    :approaching(plan) if (plan.target - @at).length() < guest_range => plan.owner
    else => none
  }
}

pub fn Midge.advance(
  edit self,
  colony: Colony,
  silk: Silk,
  stars: [Star],
  weather: Air,
  edit dice: Rng,
) {
  claim @id == old @id

  // It's meant for the same larva for just as long as that is one, and never for another.
  claim every owner: Size {
    (@meant_for() == owner) == (old @meant_for() == owner and colony.worms[owner].stage() == :larva)
  }

  if edit @errand is :approaching(plan) and colony.worms[plan.owner].stage() == :larva {
    plan.reconsider(silk, @at, @age)
    @age += step_seconds

    // The cave's slow breathing counts as still air.
    wanted = plan.course(@at, @age) + air.blowing_at(weather.gusts, @at)
    @steer(wanted, approach.agility)
  } else {
    @roam(stars, colony.living, weather.wind_at(@at), edit dice)
  }
}

// Any other errand ends here. `living` says which of the stars are still there.
pub fn Midge.roam(edit self, stars: [Star], living: Set<Size>, wind: Vec2, edit dice: Rng) {
  claim @id == old @id

  if @errand is not :roaming(_) { @errand = :roaming(Roaming(@at)) }
  @age += step_seconds
  if edit @errand is :roaming(whim) {
    whim.reconsider(@at, @age, stars, living, edit dice)
    wanted = whim.course(@at) + whim.flutter(@id, @at, @age) + wind
    @steer(wanted, roaming.agility)
  }
}

// The greater its `agility`, the sooner it's flying as it wants to.
fn Midge.steer(edit self, wanted: Vec2, agility: F32) {
  @velocity += (wanted - @velocity) * (step_seconds * agility)
  @at += @velocity * step_seconds
  @at.y = min(@at.y, space.height)
}
