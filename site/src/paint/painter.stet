// Draws the world, pass by pass.
import browser
import gpu
import graphics { Frame, RenderPass, Sampler, Texture }
import shading { Camera2d, Rgb, Vec2, black, exp, fract, transparent, vec2 }
import ../ripples { Ripple }
import ../space
import ../stars { Star }
import ../world { World }
import ./forms
import ./lamps
import ./marks { Mark }
import ./midges
import ./motes { Mote }
import ./river
import ./rock
import ./setting { Setting, above_water }
import ./threads

const plain_sampler = Sampler { repeats: false, mipmaps: false }

// Surveying the rock is slow, so it's done again only when the view changes. `whole_rock` is a
// coarse survey for the reflection, which shows parts of the roof that may be out of view.
pub type Painter {
  rock: Texture,
  whole_rock: Texture,
  surveyed: Camera2d? = none,
  spray: gpu.Buffer<Mote>,
  painted_at: F64? = none,
}

pub fn Painter.new() -> Painter {
  whole_rock = blank_texture(870, 270)
  survey(whole_rock, above_water)
  Painter { rock: blank_texture(1, 1), whole_rock, spray: motes.scatter() }
}

fn blank_texture(width: graphics.Extent, height: graphics.Extent) -> Texture {
  graphics.create_texture_by_drawing(
    width,
    height,
    transparent,
    (edit _) => {},
    sampler: plain_sampler,
  )
}

fn survey(texture: Texture, view: Camera2d) {
  pixel_size = view.size.y / F32(texture.height)
  texture.redraw(transparent, (edit pass) => {
    pass.camera = view
    pass.fill_with_alpha(:replace, pixel => rock.survey(pixel.position_2d(), pixel_size))
  })
}

fn Painter.keep_rock_current(edit self, frame: Frame, view: Camera2d) {
  if (@rock.width, @rock.height) != (frame.width, frame.height) {
    @rock = blank_texture(frame.width, frame.height)
    @surveyed = none
  }

  if @surveyed != view { survey(@rock, view) }
  @surveyed = view
}

fn Painter.move_spray(edit self, world: World) {
  now = world.seconds()
  motes.drift(
    edit @spray,
    gpu.Buffer.of(world.air.gusts),
    F32(now),
    F32(now - (@painted_at else now)),
  )
  @painted_at = now
}

pub fn Painter.paint(
  edit self,
  canvas: HTMLCanvasElement,
  world: World,
  view: Camera2d,
  notes: [Mark],
) {
  var frame = Frame.new(canvas)
  @keep_rock_current(frame, view)
  @move_spray(world)
  cast = Cast(world)
  light = frame.render_to_texture(580, 180, transparent, (edit pass) => {
    pass.camera = above_water
    lamps.cast_light(edit pass, cast.stars)
  })

  pixel_size = view.size.y / F32(frame.height)
  setting = Setting { view, pixel_size, time: F32(world.seconds()), light }
  mirror = frame.render_to_texture(
    1740,
    240,
    transparent,
    (edit pass) => @draw_mirror(edit pass, cast, setting),
  )
  ripples = frame.render_to_texture(1740, 420, transparent, (edit pass) => {
    pass.camera = river.surface
    river.draw_ripples(edit pass, cast.ripples)
  })

  scene = frame.render_to_texture(frame.width, frame.height, transparent, (edit pass) => {
    pass.camera = view
    @draw_cave(edit pass, mirror, ripples, setting)
    motes.draw(edit pass, @spray, setting)
    cast.draw(edit pass, setting)
    marks.draw(edit pass, gpu.Buffer.of(notes), setting)
  })

  frame.render_to_screen(black, (edit pass) => {
    pass.fill(pixel => develop(scene.sample(pixel.uv).rgb(), vec2(pixel.x, pixel.y)))
  })
}

fn Painter.draw_mirror(self, edit pass: RenderPass, cast: Cast, setting: Setting) {
  surveyed = @whole_rock
  pass.camera = above_water
  pass.fill(
    pixel => rock.color(
      pixel.position_2d(),
      surveyed.sample(pixel.uv),
      setting.light.sample(pixel.uv),
    )
  )
  lamps.draw_reflections(edit pass, cast.stars, river.squash)
}

fn Painter.draw_cave(
  self,
  edit pass: RenderPass,
  mirror: Texture,
  ripples: Texture,
  setting: Setting,
) {
  surveyed = @rock
  pass.fill(pixel => {
    at = pixel.position_2d()
    seen = surveyed.sample(pixel.uv)
    haze = river.haze(at, setting.time)
    if at.y < space.water_y { return rock.color(at, seen, setting.light_at(at)) + haze }

    bank = river.bank(at, setting)
    river.color(at, mirror, ripples, setting).mix(bank.rgb(), bank.a) + haze
  })
}

// Everything that moves, as it's sent to the GPU for one frame.
type Cast {
  stars: gpu.Buffer<Star>,
  other_forms: gpu.Buffer<Star>,
  strands: gpu.Buffer<threads.Strand>,
  sparks: gpu.Buffer<midges.Spark>,
  ripples: gpu.Buffer<Ripple>,
}

fn Cast.new(world: World) -> Cast {
  stars = world.seen.map(id => world.stars[id])
  Cast {
    stars: gpu.Buffer.of(stars),
    other_forms: gpu.Buffer.of(stars.filter(forms.shows)),
    strands: gpu.Buffer.of(threads.strands_of(world)),
    sparks: gpu.Buffer.of(midges.sparks_of(world)),
    ripples: gpu.Buffer.of(world.ripples),
  }
}

fn Cast.draw(self, edit pass: RenderPass, setting: Setting) {
  threads.draw(edit pass, @strands, setting)
  lamps.draw_bodies(edit pass, @stars, setting)
  forms.draw_clinging(edit pass, @other_forms, setting)
  lamps.draw_lamps(edit pass, @stars, setting)
  midges.draw(edit pass, @sparks, setting)
  forms.draw_flying(edit pass, @other_forms, setting)
}

// Lets bright lights fade gently to white, and adds a fine grain so that the dark has no bands.
fn develop(light: Rgb, pixel: Vec2) -> Rgb {
  grain = fract(52.983 * fract(pixel.dot(vec2(0.06711, 0.00584)))) - 0.5
  light.map(amount => (1 - exp(-amount)) * (1 + grain * 0.05))
}
