// What the viewer has asked for, and what the page has to show them.
import shading { Vec2, vec2 }
import ./camera { Camera }
import ./census { Census }
import ./chart { Chart }
import ./hint
import ./notice
import ./pace
import ./portrait { Portrait }
import ./world { Release, World }

const visiting_zoom: F32 = 4
const breath_speed: F32 = 400

// The world belongs to the task that runs it, so the viewer's wishes wait here for the next frame.
pub type Wish =
  | release(at: Vec2)
  | feed(id: Size)
  | puff(at: Vec2, velocity: Vec2)
  | draft
  | watch(id: Size)
  | visit_any
  | watch_next

data Sighting { id: Size, at: Vec2 }

var wishes: List<Wish> = []
var last_draft_was_rightward = false

// Where each living glowworm was in the last frame.
var sightings: List<Sighting> = []

pub var lens = Camera()
pub var counted: Census? = none
pub var watched: Portrait? = none
pub var sky: Chart? = none

pub live has_glowworms_to_left = @sightings.any(one => @lens.in_window(one.at).x < 0)
pub live has_glowworms_to_right = @sightings.any(one => @lens.in_window(one.at).x > 1)

pub fn wish_for(wish: Wish) { @wishes.push(wish) }

// Releases midges low in the middle of whatever is in view.
pub fn release_in_view() { wish_for(:release(@lens.place_at(vec2(0.5, 0.66)))) }

// The wish names the glowworm, since its card may have closed by the next frame.
pub fn feed_watched() {
  if @watched?.id is some(id) { wish_for(:feed(id)) }
}

// Blows through the middle of whatever is in view, from each side in turn.
pub fn blow_in_view() {
  velocity = vec2(if turn_wind() { breath_speed } else { -breath_speed }, 0)
  wish_for(:puff(@lens.place_at(vec2(0.5, 0.5)) - velocity / 4, velocity))
}

// Returns whether this draft is to the right.
fn turn_wind() -> Bool {
  @last_draft_was_rightward = not @last_draft_was_rightward
  @last_draft_was_rightward
}

// The living glowworm that's nearest to a place, if any is within reach of it.
pub fn glowworm_within(at: Vec2, reach: F32) -> Size? {
  nearest = try @sightings.min_by(one => (one.at - at).length())
  if (nearest.at - at).length() <= reach { nearest.id } else { none }
}

pub fn is_alive(id: Size) -> Bool { @sightings.any(one => one.id == id) }

pub fn stop_watching() { @watched = none }

pub fn toggle_chart() {
  @sky = if @sky is none { Chart() } else { none }
}

pub fn drag_view(from: Vec2, to: Vec2, scale: F32) { @lens.drag(from, to, scale) }

pub fn pull_back() { @lens.pull_back() }

// Brings the world and the view up to date, for a frame that comes this long after the last.
pub fn advance(edit world: World, elapsed_ms: F64, aspect: F32) {
  for wish in replace(edit @wishes, []) { grant(edit world, wish) }

  frame_ms = pace.frame_length(elapsed_ms)
  for _ in 0..pace.spend(frame_ms) { world.step() }

  @lens.resize(aspect)
  @lens.advance(F32(frame_ms / 1000.0))
  if edit @sky is some(shown) { shown.advance(world.stars, F32(frame_ms / 1000.0)) }
  @sightings = world.colony.living.map(id => Sighting { id, at: world.stars[id].at })

  @counted = Census(world)
  if @watched?.id is some(id) { @watched = Portrait(world, id) }
}

fn grant(edit world: World, wish: Wish) {
  match wish {
    :release(at) => release(edit world, at)
    :feed(id) => feed(edit world, id)
    :puff(at, velocity) => {
      world.puff(at, velocity)
      note_draft()
    }
    :draft => {
      world.send_draft(turn_wind())
      note_draft()
    }
    :watch(id) => watch(world, id)
    :visit_any => visit_any(world)
    :watch_next => watch_next(world)
  }
}

fn visit_any(world: World) {
  living = world.colony.living
  if living.is_empty() { return }

  id = living.key_at(Random.below(living.size))
  watch(world, id)
  @lens.glide_to(world.stars[id].at + vec2(0, 25), visiting_zoom)
}

// Goes through the glowworms that are in view, from left to right and round again.
fn watch_next(world: World) {
  in_view = world.colony.living.keys()
    .filter(id => @lens.shows(world.stars[id].at))
    .sorted_by(id => world.stars[id].at.x)
  if in_view.is_empty() { return }

  last = in_view.find_where(id => id == @watched?.id) else -1
  watch(world, in_view[(last + 1) % in_view.size])
}

fn watch(world: World, id: Size) {
  @watched = Portrait(world, id)
  hint.note_tried(:watch)
}

fn release(edit world: World, at: Vec2) {
  note_release(world.release_midges(at))
  hint.note_tried(:release)
}

fn feed(edit world: World, id: Size) {
  if world.feed(id) is some(outcome) { note_release(outcome) }
}

fn note_release(outcome: Release) {
  if outcome == :air_is_full { notice.say_air_is_full() }
  pace.resume()
}

fn note_draft() {
  hint.note_tried(:blow)
  pace.resume()
}
