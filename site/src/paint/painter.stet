// Draws the world, pass by pass.
import browser
import gpu
import graphics { Frame, Sampler, Texture }
import shading { Camera2d, Rgb, Vec2, black, exp, fract, transparent, vec2 }
import ../world { World }
import ./lamps
import ./midges
import ./rock
import ./stage { Stage, above_water }
import ./threads

const plain_sampler = Sampler { repeats: false, mipmaps: false }

// Surveying the rock is slow, so it's done again only when the view changes.
pub type Painter { rock: Texture, surveyed: Camera2d? = none }

pub fn Painter.new() -> Painter { Painter { rock: blank_texture(1, 1) } }

fn blank_texture(width: graphics.Extent, height: graphics.Extent) -> Texture {
  graphics.create_texture_by_drawing(
    width,
    height,
    transparent,
    (edit _) => {},
    sampler: plain_sampler,
  )
}

fn survey(texture: Texture, view: Camera2d) {
  pixel_size = view.size.y / F32(texture.height)
  texture.redraw(transparent, (edit pass) => {
    pass.camera = view
    pass.fill_with_alpha(:replace, pixel => rock.survey(pixel.position_2d(), pixel_size))
  })
}

fn Painter.keep_rock_current(edit self, frame: Frame, view: Camera2d) {
  if (@rock.width, @rock.height) != (frame.width, frame.height) {
    @rock = blank_texture(frame.width, frame.height)
    @surveyed = none
  }

  if @surveyed != view { survey(@rock, view) }
  @surveyed = view
}

pub fn Painter.paint(edit self, canvas: HTMLCanvasElement, world: World, view: Camera2d) {
  var frame = Frame.new(canvas)
  @keep_rock_current(frame, view)
  stars = gpu.Buffer.of(world.stars)

  light = frame.render_to_texture(440, 180, transparent, (edit pass) => {
    pass.camera = above_water
    lamps.cast_light(edit pass, stars)
  })

  pixel_size = view.size.y / F32(frame.height)
  stage = Stage { view, pixel_size, time: F32(world.seconds()), light }
  surveyed = @rock
  scene = frame.render_to_texture(frame.width, frame.height, transparent, (edit pass) => {
    pass.camera = view
    pass.fill(pixel => {
      at = pixel.position_2d()
      rock.color(at, surveyed.sample(pixel.uv), stage.light_at(at))
    })

    threads.draw(edit pass, gpu.Buffer.of(threads.strands_of(world)), stage)
    lamps.draw_bodies(edit pass, stars, stage)
    lamps.draw_lamps(edit pass, stars, stage)
    midges.draw(edit pass, gpu.Buffer.of(midges.sparks_of(world)), stage)
  })

  frame.render_to_screen(black, (edit pass) => {
    pass.fill(pixel => develop(scene.sample(pixel.uv).rgb(), vec2(pixel.x, pixel.y)))
  })
}

// Lets bright lights fade gently to white, and adds a fine grain so that the dark has no bands.
fn develop(light: Rgb, pixel: Vec2) -> Rgb {
  grain = fract(52.983 * fract(pixel.dot(vec2(0.06711, 0.00584)))) - 0.5
  light.map(amount => (1 - exp(-amount)) * (1 + grain * 0.05))
}
