// Threads that a draft has blown across each other stick together, until they have to be cut away.
import random { Rng }
import ./air { Air }
import ./body { line_count, shortest_line }
import ./colony { Colony, LineId }
import ./segment { Segment }
import ./silk { Silk }
import ./space { step_seconds }
import ./stars { Star }
import ./thread { Offcut }

// A thread has to be whipping about at this speed to wrap around another.
const whipping_speed: F32 = 60
const chance_of_sticking = 0.11

// A knot that's pulled this far apart tears.
const most_stretch: F32 = 14

// The tip of `caught` is stuck to `holder`, at `along`.
pub data Knot { caught: LineId, holder: LineId, along: F32, seconds_left: F32 }

// `stuck` has the `caught` line of each knot.
pub type Tangles { pub readonly knots: List<Knot> = [], stuck: Set<LineId> = Set() }

pub fn Tangles.new() -> Tangles { Tangles {} }

pub fn Tangles.tie(edit self, silk: Silk, air: Air, edit dice: Rng) {
  proved require silk.is_settled()

  claim every k in 0..old @knots.size { k < @knots.size and identical(@knots[k], (old @knots)[k]) }

  if air.gusts.is_empty() { return }

  for hanging in silk.threads {
    whip = Segment { from: hanging.before.tip, to: hanging.now.tip }
    if whip.length() < whipping_speed * step_seconds { continue }
    if @stuck.has(hanging.line) { continue }

    touch =
      silk.touches(whip).first_where(touch => touch.line.owner != hanging.line.owner) else continue
    if not dice.chance(chance_of_sticking) { continue }
    @stuck.add(hanging.line)
    @knots.push(Knot {
      caught: hanging.line,
      holder: touch.line,
      along: F32(touch.along) / 1000,
      seconds_left: 9 + F32(dice.float()) * 14,
    })
  }
}

spec fn Knot.joins_same_lines(self, other: Knot) -> Bool {
  @caught == other.caught and @holder == other.holder
}

spec fn Knot.joins_larvae(self, colony: Colony) -> Bool {
  colony.worms.get(@caught.owner)?.stage() == :larva
    and colony.worms.get(@holder.owner)?.stage() == :larva
}

// Each line that's in none of these knots has all the beads that it had.
spec fn spares_free_lines(knots: [Knot], before: Colony, after: Colony) -> Bool {
  before.worms.size == after.worms.size and every id in 0..after.worms.size {
    every number in 0..line_count {
      after.worms[id].body.lines[number] == before.worms[id].body.lines[number]
        or knots.any(tied => is_line(tied.caught, id, number) or is_line(tied.holder, id, number))
    }
  }
}

spec fn is_line(line: LineId, id: Int, number: Int) -> Bool {
  line.owner == id and line.number == number
}

// The caught line is down to its stub, and the holder has lost half, or all but its stub.
spec fn Knot.is_paid_for(self, before: Colony, after: Colony) -> Bool {
  @caught.owner < after.worms.size
    and @holder.owner < after.worms.size
    and after.worms.size == before.worms.size
    and after.beads(@caught) == shortest_line
    and after.beads(@holder) <= max(before.beads(@holder) / 2, shortest_line)
}

// Holds each knot together. When one tears, or its larvae give up on it, or one of them drops its
// lines, both lose silk. Returns what was cut off.
pub fn Tangles.hold(
  edit self,
  edit silk: Silk,
  edit colony: Colony,
  stars: [Star],
) -> List<Offcut> {
  // No knot comes undone for nothing.
  claim every tied in old @knots {
    @knots.any(kept => kept.joins_same_lines(tied)) or tied.is_paid_for(old colony, colony)
  }

  // None outlasts either of its larvae.
  claim every kept in @knots { kept.joins_larvae(colony) }

  // Silk is all that a knot costs, and only from its own two lines.
  claim colony.has_only_lost_silk_since(old colony)
  claim spares_free_lines(old @knots, old colony, colony)

  var offcuts = List<Offcut>()
  for at, edit knot in @knots {
    invariant colony.has_only_lost_silk_since(old colony)
    invariant every k in 0..at {
      @knots[k].seconds_left > 0 or (old @knots)[k].is_paid_for(old colony, colony)
    }

    invariant every k in 0..at {
      not (@knots[k].seconds_left > 0) or @knots[k].joins_larvae(old colony)
    }

    gap = silk.gap(knot.caught, knot.holder, knot.along).length()
    can_hold =
      gap <= most_stretch and colony.is_hanging(knot.caught) and colony.is_hanging(knot.holder)
    knot.seconds_left = if can_hold { knot.seconds_left - step_seconds } else { 0 }
    if knot.seconds_left > 0 {
      silk.draw_together(knot.caught, knot.holder, knot.along)
      continue
    }

    _ = @stuck.swap_remove(knot.caught)
    if silk.snip(knot.caught, stars) is some(loose) { offcuts.push(loose) }
    colony.cut(knot.caught, shortest_line)
    colony.cut(knot.holder, max(colony.beads(knot.holder) / 2, shortest_line))
  }

  @knots.retain(knot => knot.seconds_left > 0)
  offcuts
}
