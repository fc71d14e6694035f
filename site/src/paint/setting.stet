// What every shader needs to know about the picture that it's drawing in.
import graphics { Texture }
import shading { Camera2d, Rgba, Vec2, vec2 }
import ../space

pub const above_water = Camera2d {
  top_left: vec2(-space.wings, 0),
  size: vec2(space.width + space.wings * 2, space.water_y),
}

// `pixel_size` is in the cave's units. `light` covers `above_water`, as `lamps.cast_light` fills
// it.
pub data Setting { view: Camera2d, pixel_size: F32, time: F32, light: Texture }

pub fn Setting.light_at(self, at: Vec2) -> Rgba { @light.sample(uv_in(above_water, at)) }

// Where a place is in a picture that shows this area.
pub fn uv_in(area: Camera2d, at: Vec2) -> Vec2 { (at - area.top_left) / area.size }
