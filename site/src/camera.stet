// Which part of the cave the window shows. Places in the window run from (0, 0) to (1, 1).
import shading { Camera2d, Vec2, clamp, exp, mix, vec2 }
import ./space

pub const closest: F32 = 7

const cave_size = vec2(space.width, space.height)

// At a zoom of 1.0, the window is filled by as much of the cave as its shape allows.
data Shot { center: Vec2, zoom: F32 }

// `aspect` is the window's width over its height, and `goal` is where the camera is gliding to.
pub type Camera {
  shot: Shot = Shot { center: cave_size / 2, zoom: 1 },
  goal: Shot? = none,
  aspect: F32 = 1.76,
}

pub fn Camera.new() -> Camera { Camera {} }

fn Camera.size_at(self, zoom: F32) -> Vec2 {
  tall = min(space.height, (space.width + space.wings * 2) / @aspect)
  vec2(tall * @aspect, tall) / zoom
}

pub fn Camera.view(self) -> Camera2d {
  size = @size_at(@shot.zoom)
  Camera2d { top_left: @shot.center - size / 2, size }
}

pub fn Camera.place_at(self, in_window: Vec2) -> Vec2 {
  @view().top_left + in_window * @view().size
}

pub fn Camera.in_window(self, place: Vec2) -> Vec2 { (place - @view().top_left) / @view().size }

pub fn Camera.shows(self, place: Vec2) -> Bool {
  at = @in_window(place)
  0 <= at.x <= 1 and 0 <= at.y <= 1
}

// The nearest shot that shows nothing outside the cave, beyond the wings that a wide window needs.
fn Camera.confine(self, shot: Shot) -> Shot {
  zoom = clamp(shot.zoom, 1, closest)
  half = @size_at(zoom) / 2
  wing = vec2(max(@size_at(1).x - space.width, 0) / 2, 0)
  Shot { center: shot.center.max(half - wing).min(cave_size + wing - half), zoom }
}

pub fn Camera.resize(edit self, aspect: F32) {
  @aspect = aspect
  @shot = @confine(@shot)
}

// Moves what was at `from` in the window to `to`, and magnifies it by `scale`.
pub fn Camera.drag(edit self, from: Vec2, to: Vec2, scale: F32) {
  zoom = clamp(@shot.zoom * scale, 1, closest)
  center = @place_at(from) - (to - 0.5) * @size_at(zoom)
  @shot = @confine(Shot { center, zoom })
  @goal = none
}

pub fn Camera.glide_to(edit self, center: Vec2, zoom: F32) { @goal = Shot { center, zoom } }

pub fn Camera.pull_back(edit self) { @glide_to(@shot.center, 1) }

pub fn Camera.is_close(self) -> Bool { (@goal else @shot).zoom > 1.01 }

pub fn Camera.advance(edit self, seconds: F32) {
  goal = @confine(@goal else return)
  progress = 1 - exp(-seconds * 4.5)

  // The view's size changes in step with its center, so that the goal never swings out of sight.
  zoom = 1 / mix(1 / @shot.zoom, 1 / goal.zoom, progress)
  @shot = @confine(Shot { center: @shot.center.mix(goal.center, progress), zoom })
  if (goal.center - @shot.center).length() < 0.1 and (goal.zoom / zoom - 1).abs() < 0.001 {
    (@shot, @goal) = (goal, none)
  }
}
