// Which glowworm the viewer is watching, and the ways to pick one.
import shading { Vec2, vec2 }
import ./hint
import ./portrait { Portrait }
import ./viewer
import ./world { World }

const visiting_zoom: F32 = 4

data Sighting { id: Size, at: Vec2 }

// Where each living glowworm was in the last frame, since a press has no world to look in.
var sightings: List<Sighting> = []

pub var watched: Portrait? = none

pub live has_glowworms_to_left = @sightings.any(one => viewer.lens.in_window(one.at).x < 0)
pub live has_glowworms_to_right = @sightings.any(one => viewer.lens.in_window(one.at).x > 1)

// Call this in each frame, once the world has moved.
pub fn follow(world: World) {
  @sightings = world.colony.living.map(id => Sighting { id, at: world.stars[id].at })
  if @watched?.id is some(id) { @watched = Portrait(world, id) }
}

// The living glowworm that's nearest to a place, if any is within reach of it.
pub fn glowworm_within(at: Vec2, reach: F32) -> Size? {
  nearest = try @sightings.min_by(one => (one.at - at).length())
  if (nearest.at - at).length() <= reach { nearest.id } else { none }
}

pub fn is_alive(id: Size) -> Bool { @sightings.any(one => one.id == id) }

pub fn watch(world: World, id: Size) {
  @watched = Portrait(world, id)
  hint.note_tried(:watch)
}

// Picks any living glowworm, and flies in to it.
pub fn visit_any(world: World) {
  living = world.colony.living
  if living.is_empty() { return }

  id = living.key_at(Random.below(living.size))
  watch(world, id)
  viewer.glide_to(world.stars[id].at + vec2(0, 25), visiting_zoom)
}

// Goes through the glowworms that are in view, from left to right and round again.
pub fn watch_next(world: World) {
  in_view = world.colony.living.keys()
    .filter(id => viewer.lens.shows(world.stars[id].at))
    .sorted_by(id => world.stars[id].at.x)
  if in_view.is_empty() { return }

  last = in_view.find_where(id => id == @watched?.id) else -1
  watch(world, in_view[(last + 1) % in_view.size])
}

pub fn stop() { @watched = none }
