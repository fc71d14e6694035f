// All of the colony's threads.
import ./air { Air }
import ./colony { Colony, LineId, Touch }
import ./contact { Columns, Move }
import ./larva { line_count }
import ./stars { Star }
import ./thread { Thread }

pub type Silk { pub readonly threads: List<Thread>, columns: Columns }

pub fn Silk.new(colony: Colony, stars: [Star]) -> Silk {
  var threads = List<Thread>()
  for owner, star in stars {
    for number in 0..line_count {
      line = LineId { owner, number }
      threads.push(Thread(line, star, colony.beads(line)))
    }
  }

  var columns = Columns()
  columns.sort(threads)
  Silk { threads, columns }
}

pub fn Silk.thread(self, line: LineId) -> Thread { @threads[line.owner * line_count + line.number] }

pub fn Silk.touches(self, move: Move) -> List<Touch> { @columns.touches(@threads, move) }

pub fn Silk.swing(edit self, colony: Colony, stars: [Star], air: Air) {
  for edit hanging in @threads {
    hanging.swing(
      stars[hanging.line.owner],
      colony.beads(hanging.line),
      air.wind_at(hanging.now.bend),
    )
  }

  @columns.sort(@threads)
}
