// Specks of spray, which hang in the air and show where a draft is blowing. They're moved on the
// GPU, and have no effect on anything else.
import gpu
import graphics { RenderPass }
import shading { Quad, Vec2, direction, rgb, saturate, smoothstep, vec2 }
import ../air { Gust }
import ../space
import ./setting { Setting, above_water }

const mote_count = 3400

// Each drifts toward its `home` after a draft, or the drafts would sweep parts of the cave clean.
pub data Mote { at: Vec2, home: Vec2, velocity: Vec2 = Vec2.zero(), size: F32 }

pub fn scatter() -> gpu.Buffer<Mote> {
  gpu.Buffer.of(List.filled_by(mote_count, k => {
    home = above_water.top_left + space.random_pair(k) * (above_water.size + vec2(0, 120))
    Mote { at: home, home, size: shading.random(k + 90_000) }
  }))
}

pub fn drift(edit motes: gpu.Buffer<Mote>, gusts: gpu.Buffer<Gust>, time: F32, seconds: F32) {
  motes.each((_, edit mote) => {
    wandering = mote.home + direction(time * (0.05 + mote.size * 0.12) + mote.home.x) * 35
    homeward = (wandering - mote.at) / (6 + (wandering - mote.at).length() * 0.03)
    curl = direction(mote.at.x * 0.013 + mote.at.y * 0.021 + time)
    wind = air.blowing_at(gusts.items(), mote.at)
    wanted = wind * (0.5 + mote.size * 0.6) + curl * (wind.length() * 0.22) + homeward
    mote.velocity = mote.velocity.mix(wanted, saturate(seconds * 4))
    mote.at += mote.velocity * seconds
  })
}

pub fn draw(edit pass: RenderPass, motes: gpu.Buffer<Mote>, setting: Setting) {
  radius = max(setting.pixel_size, 0.55)
  pass.draw_quads(
    motes,
    :add,
    mote => Quad.stroke(mote.at, mote.at - mote.velocity * 0.07 + vec2(0.01, 0), radius),
    (pixel, mote) => {
      shape = smoothstep(1, 0.1, (pixel.uv * 2 - 1).length())
      stirred = smoothstep(35, 200, mote.velocity.length())
      lit = 0.03 + min(setting.light_at(mote.at).r, 1) * 0.16
      rgb(0.25, 0.6, 1).with_alpha(shape * mote.size * (lit * mote.size + stirred * 0.3))
    },
  )
}
