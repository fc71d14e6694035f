// What the viewer is looking at: the view of the cave, its figures, and the chart if that's on.
import shading { Vec2 }
import ./camera { Camera }
import ./census { Census }
import ./chart { Chart }
import ./world { World }

pub var lens = Camera()
pub var counted: Census? = none
pub var sky: Chart? = none

pub fn drag_view(from: Vec2, to: Vec2, scale: F32) { @lens.drag(from, to, scale) }

pub fn glide_to(center: Vec2, zoom: F32) { @lens.glide_to(center, zoom) }

pub fn pull_back() { @lens.pull_back() }

pub fn toggle_chart() {
  @sky = if @sky is none { Chart() } else { none }
}

// Call this in each frame, once the world has moved. `aspect` is the window's width over its
// height.
pub fn follow(world: World, seconds: F32, aspect: F32) {
  @lens.resize(aspect)
  @lens.advance(seconds)
  if edit @sky is some(shown) { shown.advance(world.stars, seconds) }
  @counted = Census(world)
}
