// The midges in the air, and those that have just been caught.
import math { tau }
import random { Rng }
import shading { Vec2, vec2 }
import ./air { Air }
import ./body { shortest_line }
import ./colony { Colony, LineId, Touch }
import ./midge { Midge }
import ./segment { Segment }
import ./silk { Silk }
import ./space { step_seconds }
import ./stars { Star }
import ./thread { Curve }

// This keeps the page quick, however eagerly the viewer releases them.
pub const most_midges = 700

pub const haul_seconds: F32 = 2.4

// A midge that's being hauled up a line. It's only for show, since the larva was fed at the touch.
// `curve` is where the line last hung, since the meal may be its owner's last.
pub data Morsel { line: LineId, curve: Curve, stuck_at: F32, age: F32 = 0 }

// `stolen_from` and `stolen_by` count each larva's thefts, for the viewer. The larvae know nothing
// of them.
pub type Swarm {
  pub readonly midges: List<Midge> = [],
  pub readonly morsels: List<Morsel> = [],
  pub readonly stolen_from: Map<Int, Int> = Map(),
  pub readonly stolen_by: Map<Int, Int> = Map(),
}
  claim @midges.size <= most_midges

// The midges that are seen flying are exactly those that the colony has on its register, once each.
pub spec fn Swarm.is_registered_in(self, colony: Colony) -> Bool {
  @midges.all(flier => colony.flying.has(flier.id))
    and (every id in colony.flying { @midges.any(flier => flier.id == id) })
    and every later in 0..@midges.size {
      every earlier in 0..later { @midges[earlier].id != @midges[later].id }
    }
}

pub fn Swarm.new() -> Swarm { Swarm {} }

pub fn Swarm.add(edit self, edit colony: Colony, at: Vec2, velocity: Vec2) {
  claim if (old self).is_registered_in(old colony) { @is_registered_in(colony) }
  claim @midges.size == min(old @midges.size + 1, most_midges)
  claim identical(colony.worms, old colony.worms)

  if @midges.size < most_midges { @midges.push(Midge(colony.register_midge(), at, velocity)) }
}

pub fn Swarm.add_for(edit self, edit colony: Colony, owner: Size, silk: Silk) {
  proved require @midges.size < most_midges

  claim if (old self).is_registered_in(old colony) { @is_registered_in(colony) }
  claim identical(colony.worms, old colony.worms)

  @midges.push(Midge.for_larva(colony.register_midge(), owner, silk))
}

// How many midges rise from the river in a second. The colony's glow calls up more of them, and the
// rate swells and ebbs every minute and a half.
pub fn rising_rate(glow: Int, seconds: F64) -> F64 {
  (6.8 + F64(glow) / 420) * (1 + (seconds * tau / 90).sin() * 0.45)
}

// Nearly half rise from one patch of water, which wanders from bank to bank.
pub fn rising_place(seconds: F64, edit dice: Rng) -> Vec2 {
  patch = 0.5 + (seconds * tau / 260).sin() * 0.4
  across = if dice.chance(0.45) { patch + dice.normal() * 0.06 } else { dice.float() }
  vec2(F32(across) * space.width, space.water_y + 8 + F32(dice.float().powi(2)) * 150)
}

pub fn Swarm.fly(
  edit self,
  edit colony: Colony,
  silk: Silk,
  stars: [Star],
  air: Air,
  edit dice: Rng,
) {
  proved require silk.is_settled()

  claim colony.has_only_fished_since(old colony)
  claim if (old self).is_registered_in(old colony) { @is_registered_in(colony) }

  for edit morsel in @morsels {
    morsel.age += step_seconds
    if silk.find(morsel.line) is some(hanging) { morsel.curve = hanging.now }
  }

  @morsels.retain(morsel => morsel.age < haul_seconds)

  var caught = List<(Size?, Touch)>()
  for edit flier in @midges {
    invariant colony.has_only_fished_since(old colony)
    invariant every id in colony.flying { (old colony).flying.has(id) }
    invariant every k in 0..@midges.size { @midges[k].id == (old @midges)[k].id }

    from = flier.at
    flier.advance(colony, silk, stars, air, edit dice)
    if colony.award(flier.id, silk.touches(Segment { from, to: flier.at })) is some(touch) {
      caught.push((flier.host(), touch))
    } else if flier.has_left() {
      colony.let_escape(flier.id)
    }
  }

  @midges.retain(flier => colony.flying.has(flier.id))
  for (host, touch) in caught {
    invariant colony.has_only_fished_since(old colony)
    invariant if (old self).is_registered_in(old colony) { @is_registered_in(colony) }

    @haul_in(edit colony, touch, silk.thread(touch.line).now, host)
  }
}

// The line comes up with the catch, which leaves a gap for the next midge to get through.
fn Swarm.haul_in(edit self, edit colony: Colony, touch: Touch, curve: Curve, host: Size?) {
  claim colony.has_only_lost_silk_since(old colony)
  claim colony.beads(touch.line) == shortest_line

  colony.cut(touch.line, shortest_line)
  @morsels.push(Morsel { line: touch.line, curve, stuck_at: F32(touch.along) / 1000 })

  // It's only a theft from a larva that could still have caught it.
  if host is some(loser) and loser != touch.line.owner and colony.worms[loser].stage() == :larva {
    @stolen_from.get_or_insert(loser, 0) += 1
    @stolen_by.get_or_insert(touch.line.owner, 0) += 1
  }
}
