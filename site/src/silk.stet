// All of the living larvae's threads.
import shading { Vec2 }
import ./air { Air }
import ./body { line_count }
import ./colony { Colony, LineId, Touch }
import ./contact { Columns }
import ./segment { Segment }
import ./stars { Star }
import ./thread { Offcut, Thread }

// The threads are in the order of their owners.
pub type Silk { pub readonly threads: List<Thread>, columns: Columns }

pub fn Silk.new(colony: Colony, stars: [Star]) -> Silk {
  var silk = Silk { threads: [], columns: Columns() }
  for owner, star in stars { silk.let_down(owner, star, colony) }
  silk.settle()
  silk
}

// Hangs the threads of a larva that has none yet.
pub fn Silk.let_down(edit self, owner: Size, star: Star, colony: Colony) {
  for number in 0..line_count {
    line = LineId { owner, number }
    @threads.insert(@position_of(line), Thread(line, star, colony.beads(line)))
  }
}

// Where a line is in `threads`, or would be.
pub fn Silk.position_of(self, line: LineId) -> Int {
  @threads.partition_point(hanging => hanging.line.owner < line.owner) + line.number
}

// This is none if the line has been dropped.
pub fn Silk.find(self, line: LineId) -> Thread? {
  hanging = try @threads.get(@position_of(line))
  if hanging.line == line { hanging } else { none }
}

pub fn Silk.thread(self, line: LineId) -> Thread { @find(line) else panic("it has been dropped") }

// Takes down the threads whose owners are no longer larvae, and returns them.
pub fn Silk.drop_lines(edit self, colony: Colony) -> List<Offcut> {
  claim every hanging in @threads { colony.worms[hanging.line.owner].stage() == :larva }

  dropped = @threads.filter(hanging => not colony.is_hanging(hanging.line))
  if not dropped.is_empty() { @threads.retain(hanging => colony.is_hanging(hanging.line)) }
  dropped.map(loose => loose.as_offcut())
}

// No thread has moved since they were last sorted into columns.
pub spec fn Silk.is_settled(self) -> Bool { @columns.are_current(@threads) }

pub fn Silk.touches(self, move: Segment) -> List<Touch> {
  proved require @is_settled()

  @columns.touches(@threads, move)
}

pub fn Silk.swing(edit self, colony: Colony, stars: [Star], air: Air) {
  for edit hanging in @threads {
    hanging.swing(
      stars[hanging.line.owner],
      colony.beads(hanging.line),
      air.wind_at(hanging.now.bend),
    )
  }
}

// The way from the tip of one thread to a point on another.
pub fn Silk.gap(self, caught: LineId, holder: LineId, along: F32) -> Vec2 {
  @thread(holder).now.point(along) - @thread(caught).now.tip
}

// Pulls that tip and that point toward each other.
pub fn Silk.draw_together(edit self, caught: LineId, holder: LineId, along: F32) {
  gap = @gap(caught, holder, along)
  @threads[@position_of(caught)].pull(1, gap * 0.6)
  @threads[@position_of(holder)].pull(along, gap * -0.4)
}

pub fn Silk.snip(edit self, line: LineId, stars: [Star]) -> Offcut? {
  @threads[@position_of(line)].snip(stars[line.owner])
}

// Call this once the threads have all moved, and before asking for touches.
pub fn Silk.settle(edit self) {
  claim @is_settled() and identical(@threads, old @threads)

  @columns.sort(@threads)
}
