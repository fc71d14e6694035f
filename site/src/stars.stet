// A glowworm as it's seen. Its accounts change once a second, and this follows them smoothly.
import shading { Vec2, direction, mix, random, saturate }
import ./air { Air }
import ./flight { Flight }
import ./glowworm { Glowworm, Stage }
import ./roof { Spot }
import ./space { step_seconds }

const fading_seconds: F32 = 1.5

// An adult flies out from the roof toward the viewer, so it looks this large wherever it is.
const adult_scale: F32 = 1.45

// How strongly each of its forms shows, from 0.0 to 1.0.
pub data Forms { egg: F32 = 0, larva: F32 = 0, pupa: F32 = 0, adult: F32 = 0 }

// `at` is where its lamp is, and `heading` points from there to its head. `glow` is in the units of
// the lamp's brightness, and `seed` runs from 0.0 to 1.0.
pub data Star {
  at: Vec2,
  heading: Vec2,
  scale: F32,
  glow: F32,
  seed: F32,
  stage: Stage = :larva,
  forms: Forms = Forms { larva: 1 },
  flight: Flight = Flight {},
}

pub fn Star.new(id: Int, worm: Glowworm) -> Star {
  at = space.place_of(worm.body.spot)
  tilt = random(id + 5000) * 0.7 - 0.35
  Star {
    at,
    heading: direction(tilt) * (if id % 2 == 0 { 1 } else { -1 }),
    scale: space.scale_at(at),
    glow: F32(worm.body.lamp),
    seed: random(id),
    stage: worm.stage(),

    // The founders are there from the start, and an egg fades in.
    forms: Forms { larva: if worm.stage() == :larva { 1 } else { 0 } },
  }
}

pub fn Star.has_faded_away(self) -> Bool { not @stage.is_alive and @forms == Forms {} }

pub fn Star.follow(edit self, worm: Glowworm, air: Air) {
  @glow = mix(@glow, F32(worm.body.lamp), step_seconds * 2.5)
  @stage = worm.stage()
  @forms = Forms {
    egg: fade(@forms.egg, @stage == :egg),
    larva: fade(@forms.larva, @stage == :larva),
    pupa: fade(@forms.pupa, @stage == :pupa),
    adult: fade(@forms.adult, @stage == :adult),
  }

  match worm.life {
    :adult(_, goal) => @fly(worm.body.spot, goal, air)
    :bred(_, _) => {}
    else => @creep(worm)
  }
}

fn Star.fly(edit self, hung_at: Spot, goal: Spot, air: Air) {
  @flight.advance(@at, air)
  @at = @flight.place(hung_at, goal, @seed)
  @scale = mix(@scale, adult_scale, step_seconds * 2)
}

fn Star.creep(edit self, worm: Glowworm) {
  ahead = space.place_of(worm.body.spot) - @at
  if ahead.length_squared() < 0.01 { return }
  @at += ahead * (step_seconds * 1.5)
  @scale = space.scale_at(@at)
  @heading = (@heading + ahead * (step_seconds * 0.6)).normalize_or_zero()
}

fn fade(strength: F32, is_wanted: Bool) -> F32 {
  saturate(strength + (if is_wanted { step_seconds } else { -step_seconds }) / fading_seconds)
}
