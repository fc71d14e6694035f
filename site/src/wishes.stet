// What the viewer has asked of the world. That belongs to the task that runs it, so each wish waits
// here for the next frame.
import shading { Vec2, vec2 }
import ./hint
import ./notice
import ./pace
import ./viewer
import ./watching
import ./world { Release, World }

const breath_speed: F32 = 400

pub type Wish =
  | release(at: Vec2)
  | feed(id: Size)
  | puff(at: Vec2, velocity: Vec2)
  | draft
  | watch(id: Size)
  | visit_any
  | watch_next

var waiting: List<Wish> = []
var last_wind_was_rightward = false

pub fn add(wish: Wish) { @waiting.push(wish) }

// Releases midges low in the middle of whatever is in view.
pub fn release_in_view() { add(:release(viewer.lens.place_at(vec2(0.5, 0.66)))) }

// The wish names the glowworm, since its card may have closed by the next frame.
pub fn feed_watched() {
  if watching.watched?.id is some(id) { add(:feed(id)) }
}

// Blows through the middle of whatever is in view.
pub fn blow_in_view() {
  velocity = vec2(if turn_wind() { breath_speed } else { -breath_speed }, 0)
  add(:puff(viewer.lens.place_at(vec2(0.5, 0.5)) - velocity / 4, velocity))
}

// Blow and Draft share one wind, which comes from each side in turn. Returns whether it's now to
// the right.
fn turn_wind() -> Bool {
  @last_wind_was_rightward = not @last_wind_was_rightward
  @last_wind_was_rightward
}

pub fn grant_all(edit world: World) {
  for wish in replace(edit @waiting, []) { grant(edit world, wish) }
}

fn grant(edit world: World, wish: Wish) {
  match wish {
    :release(at) => {
      note_release(world.release_midges(at))
      hint.note_tried(:release)
    }
    :feed(id) => if world.feed(id) is some(outcome) { note_release(outcome) }
    :puff(at, velocity) => {
      world.puff(at, velocity)
      note_draft()
    }
    :draft => {
      world.send_draft(turn_wind())
      note_draft()
    }
    :watch(id) => watching.watch(world, id)
    :visit_any => watching.visit_any(world)
    :watch_next => watching.watch_next(world)
  }
}

fn note_release(outcome: Release) {
  if outcome == :air_is_full { notice.say_air_is_full() }
  pace.resume()
}

fn note_draft() {
  hint.note_tried(:blow)
  pace.resume()
}
