// Marks that are drawn over the cave for the viewer, and aren't part of it.
import gpu
import graphics { RenderPass }
import shading { Quad, Vec2, rgb, saturate }
import ../world { World }
import ./stage { Stage }

const chalk = rgb(0.9, 0.82, 0.6)

data Ring { center: Vec2, radius: F32 }

// A ring around the larva that's being watched.
pub fn draw_ring(edit pass: RenderPass, world: World, watched: Size?, stage: Stage) {
  star = world.stars[watched else return]
  around = Ring {
    center: star.at + star.heading * (star.scale * 6),
    radius: star.scale * 11 + stage.pixel_size * 4,
  }

  width = stage.view.size.y / 800
  pass.draw_quads(
    gpu.Buffer.of([around]),
    :add,
    ring => Quad.square(ring.center, ring.radius + stage.pixel_size * 2 + width),
    (pixel, ring) => {
      off_line = ((pixel.position_2d() - ring.center).length() - ring.radius).abs()
      chalk.with_alpha(saturate((width / 2 - off_line) / stage.pixel_size + 0.7))
    },
  )
}
