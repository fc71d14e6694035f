// Threads that a draft has blown across each other stick together, until they have to be cut away.
import random { Rng }
import shading { Vec2, vec2 }
import ./air { Air }
import ./colony { Colony, LineId }
import ./contact { Move }
import ./larva { shortest_line }
import ./ripples { Ripple }
import ./silk { Silk }
import ./space { step_seconds }
import ./stars { Star }
import ./thread { Curve, Thread }

// A thread has to be whipping about at this speed to wrap around another.
const whipping_speed: F32 = 60
const chance_of_sticking = 0.11

// A knot that's pulled this far apart tears.
const most_stretch: F32 = 14

// The tip of `caught` is stuck to `holder`, at `along`.
pub data Knot { caught: LineId, holder: LineId, along: F32, seconds_left: F32 }

// A piece of line that's falling toward the river, which it will meet at `splash_y`.
pub data Scrap {
  curve: Curve,
  length: F32,
  owner: Size,
  splash_y: F32,
  was_knotted: Bool = true,
  velocity: Vec2 = Vec2.zero(),
}

// `stuck` has the `caught` line of each knot.
pub type Tangles {
  pub readonly knots: List<Knot> = [],
  pub readonly scraps: List<Scrap> = [],
  stuck: Set<LineId> = Set(),
}

pub fn Tangles.new() -> Tangles { Tangles {} }

pub fn Tangles.tie(edit self, silk: Silk, air: Air, edit dice: Rng) {
  proved require silk.is_settled()

  claim every k in 0..old @knots.size { k < @knots.size and identical(@knots[k], (old @knots)[k]) }

  if air.gusts.is_empty() { return }

  for hanging in silk.threads {
    whip = Move { from: hanging.before.tip, to: hanging.now.tip }
    if (whip.to - whip.from).length() < whipping_speed * step_seconds { continue }
    if @stuck.has(hanging.line) { continue }

    touch =
      silk.touches(whip).first_where(touch => touch.line.owner != hanging.line.owner) else continue
    if not dice.chance(chance_of_sticking) { continue }
    @stuck.add(hanging.line)
    @knots.push(Knot {
      caught: hanging.line,
      holder: touch.line,
      along: F32(touch.along) / 1000,
      seconds_left: 9 + F32(dice.float()) * 14,
    })
  }
}

spec fn Knot.joins_same_lines(self, other: Knot) -> Bool {
  @caught == other.caught and @holder == other.holder
}

spec fn Knot.joins_larvae(self, colony: Colony) -> Bool {
  colony.worms.get(@caught.owner)?.stage == :larva
    and colony.worms.get(@holder.owner)?.stage == :larva
}

// Each line that's in none of these knots has all the beads that it had.
spec fn spares_free_lines(knots: [Knot], before: Colony, after: Colony) -> Bool {
  before.worms.size == after.worms.size and every id in 0..after.worms.size {
    every number in 0..larva.line_count {
      after.worms[id].body.lines[number] == before.worms[id].body.lines[number]
        or knots.any(tied => is_line(tied.caught, id, number) or is_line(tied.holder, id, number))
    }
  }
}

spec fn is_line(line: LineId, id: Int, number: Int) -> Bool {
  line.owner == id and line.number == number
}

// The caught line is down to its stub, and the holder has lost half, or all but its stub.
spec fn Knot.is_paid_for(self, before: Colony, after: Colony) -> Bool {
  @caught.owner < after.worms.size
    and @holder.owner < after.worms.size
    and after.worms.size == before.worms.size
    and after.beads(@caught) == shortest_line
    and after.beads(@holder) <= max(before.beads(@holder) / 2, shortest_line)
}

// Holds each knot together. When one tears, or its larvae give up on it, or one of them drops its
// lines, both lose silk.
pub fn Tangles.hold(
  edit self,
  edit silk: Silk,
  edit colony: Colony,
  stars: [Star],
  edit dice: Rng,
) {
  // No knot comes undone for nothing.
  claim every tied in old @knots {
    @knots.any(kept => kept.joins_same_lines(tied)) or tied.is_paid_for(old colony, colony)
  }

  // None outlasts either of its larvae.
  claim every kept in @knots { kept.joins_larvae(colony) }

  // Silk is all that a knot costs, and only from its own two lines.
  claim colony.has_only_lost_silk_since(old colony)
  claim spares_free_lines(old @knots, old colony, colony)

  for at, edit knot in @knots {
    invariant colony.has_only_lost_silk_since(old colony)
    invariant every k in 0..at {
      @knots[k].seconds_left > 0 or (old @knots)[k].is_paid_for(old colony, colony)
    }

    invariant every k in 0..at {
      not (@knots[k].seconds_left > 0) or @knots[k].joins_larvae(old colony)
    }

    gap = silk.gap(knot.caught, knot.holder, knot.along).length()
    can_hold =
      gap <= most_stretch and colony.is_hanging(knot.caught) and colony.is_hanging(knot.holder)
    knot.seconds_left = if can_hold { knot.seconds_left - step_seconds } else { 0 }
    if knot.seconds_left > 0 {
      silk.draw_together(knot.caught, knot.holder, knot.along)
      continue
    }

    _ = @stuck.swap_remove(knot.caught)
    if silk.snip(knot.caught, stars) is some((curve, length)) {
      @scraps.push(scrap_of(curve, length, knot.caught.owner, stars, edit dice))
    }

    colony.cut(knot.caught, shortest_line)
    colony.cut(knot.holder, max(colony.beads(knot.holder) / 2, shortest_line))
  }

  @knots.retain(knot => knot.seconds_left > 0)
}

pub fn Tangles.let_fall(edit self, dropped: [Thread], stars: [Star], edit dice: Rng) {
  claim identical(@knots, old @knots)

  for loose in dropped {
    scrap = scrap_of(loose.now, loose.length, loose.line.owner, stars, edit dice)
    @scraps.push(Scrap { ..scrap, was_knotted: false })
  }
}

fn scrap_of(curve: Curve, length: F32, owner: Size, stars: [Star], edit dice: Rng) -> Scrap {
  // What hung overhead falls close to the viewer.
  splash_y = space.water_y + 10 + max(460 - stars[owner].at.y, 0) * (0.3 + F32(dice.float()) * 0.2)
  Scrap { curve, length, owner, splash_y }
}

pub fn Tangles.drop_scraps(edit self, air: Air, edit ripples: List<Ripple>) {
  claim identical(@knots, old @knots)

  for edit scrap in @scraps {
    scrap.fall(air.wind_at(scrap.curve.bend))
    if scrap.has_landed() { ripples.push(Ripple { at: scrap.curve.tip, size: 60 }) }
  }

  @scraps.retain(scrap => not scrap.has_landed())
}

// It gathers itself up into a drop as it falls.
fn Scrap.fall(edit self, wind: Vec2) {
  @velocity += (wind * 0.5 + vec2(0, 170) - @velocity) * (step_seconds * 0.9)
  tip = @curve.tip + @velocity * step_seconds
  shrinking = 1 - step_seconds * 0.45
  @length *= shrinking
  @curve = Curve {
    anchor: tip + (@curve.anchor - @curve.tip) * shrinking,
    bend: tip + (@curve.bend - @curve.tip) * shrinking,
    tip,
  }
}

fn Scrap.has_landed(self) -> Bool { @curve.tip.y >= @splash_y }
