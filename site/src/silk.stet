// All of the colony's threads.
import ./air { Air }
import ./colony { Colony, LineId }
import ./larva { line_count }
import ./stars { Star }
import ./thread { Thread }

pub type Silk { pub readonly threads: List<Thread> }

pub fn Silk.new(colony: Colony, stars: [Star]) -> Silk {
  var threads = List<Thread>()
  for owner, star in stars {
    for number in 0..line_count {
      line = LineId { owner, number }
      threads.push(Thread(line, star, colony.beads(line)))
    }
  }

  Silk { threads }
}

pub fn Silk.swing(edit self, colony: Colony, stars: [Star], air: Air) {
  for edit strand in @threads {
    strand.swing(stars[strand.line.owner], colony.beads(strand.line), air.wind_at(strand.now.bend))
  }
}
