// Which part of the cave the window shows.
import shading { Camera2d, vec2 }
import ./space

// The most of the cave that fills a window of this shape. `aspect` is its width over its height.
pub fn whole_view(aspect: F32) -> Camera2d {
  tall = min(space.height, space.width / aspect)
  size = vec2(tall * aspect, tall)
  Camera2d { top_left: (vec2(space.width, space.height) - size) / 2, size }
}
