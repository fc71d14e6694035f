// Turns the viewer's time into steps of the world, which are all the same length.
import ./space

const step_ms = 1000.0 / space.steps_per_second

// A hidden tab gets no frames, and a slow machine mustn't fall ever further behind. So a frame
// takes four steps at most, or twelve with Hurry.
const longest_frame_ms = 4.0 * step_ms
const longest_run_ms = 12.0 * step_ms

pub table Pace | times: F64 {
  paused       | 0.0
  natural      | 1.0
  hurried      | 6.0
}

pub var current = Pace.natural

// The time that has passed but hasn't yet made a whole step. On most screens a frame is one step or
// half of one, so from zero this would keep landing right on the edge of a step, and the least
// jitter would give one frame no step and the next two. A quarter keeps it clear of that edge.
var unspent_ms = step_ms / 4.0

pub fn toggle(other: Pace) {
  @current = if @current == other { :natural } else { other }
}

// Whoever stirs a paused cave wants to see what happens.
pub fn resume() {
  if @current == :paused { @current = :natural }
}

// How long a frame counts for, if it comes this long after the last.
pub fn frame_length(elapsed_ms: F64) -> F64 { min(elapsed_ms, longest_frame_ms) }

// Spends a frame's time, and returns how many steps the world is to take for it.
pub fn spend(frame_ms: F64) -> Int {
  @unspent_ms += min(frame_ms * @current.times, longest_run_ms)
  var steps = 0
  while @unspent_ms >= step_ms {
    steps += 1
    @unspent_ms -= step_ms
  }

  steps
}
