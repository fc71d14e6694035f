// The page, and the loop that runs the world and paints it.
import browser
import gpu
import graphics
import router
import ./card
import ./controls { Controls }
import ./pace
import ./paint/marks { Mark }
import ./paint/painter { Painter }
import ./pointer
import ./viewer
import ./watching
import ./wishes
import ./world { World }

var artist: Painter? = none
var lacks_gpu = false

// A browser may take its GPU away, as after a long sleep, and then have none for a while. The world
// isn't on the GPU, so it goes on from where it was.
task find_gpu {
  loop {
    @lacks_gpu = not await gpu.start()
    if not @lacks_gpu {
      @artist = Painter()
      await gpu.lost()
      @artist = none
    }

    await sleep(2s)
  }
}

// Each visit finds a new colony, unless the address names one, as in /?cave=7.
fn choose_cave() -> Int { router.query("cave")?.to_int() else Random.below(1_000_000) }

fn ring_on(world: World) -> Mark? {
  seen = try watching.watched
  if seen.worm.stage().is_alive { marks.around(world.stars[seen.id]) } else { none }
}

fn marks_on(world: World) -> List<Mark> {
  var wanted = if viewer.sky is some(chart) { marks.of_chart(chart, world.stars) } else { [] }
  if ring_on(world) is some(ring) { wanted.push(ring) }

  wanted
}

// Brings the world and the page up to date, for a frame that comes this long after the last.
fn advance(edit world: World, elapsed_ms: F64, aspect: F32) {
  wishes.grant_all(edit world)
  frame_ms = pace.frame_length(elapsed_ms)
  for _ in 0..pace.spend(frame_ms) { world.step() }

  viewer.follow(world, F32(frame_ms / 1000.0), aspect)
  watching.follow(world)
}

fn play(canvas: HTMLCanvasElement) {
  var world = World(choose_cave())
  var last_frame = await Window.next_frame()
  loop {
    now = await Window.next_frame()
    if edit @artist is some(painter) {
      graphics.resize_to_display(canvas, most_pixels: 3_000_000)
      aspect = F32(max(canvas.width, 1)) / F32(max(canvas.height, 1))
      advance(edit world, now - last_frame, aspect)
      painter.paint(canvas, world, viewer.lens.view(), marks_on(world))
    }

    card.keep_clear_of(ring_on(world))
    last_frame = now
  }
}

view Page() {
  <main class="dark" on.keydown={controls.press_key(event)}>
    <canvas
      role="img"
      aria-label="Glowworms shine on the roof of a cave, over a river that reflects them. Tap to release midges, drag to send a draft, and hold a lamp to read its larva."
      on.mount={await play(element)}
      on.pointerdown={pointer.press(event)}
      on.pointermove={pointer.move(event)}
      on.pointerup={pointer.lift(event)}
      on.pointercancel={pointer.cancel(event)}
      on.touchstart={pointer.keep_from_clicking(event)}
      on.contextmenu={pointer.keep_menu_shut(event)}
      on.wheel={pointer.turn_wheel(event)}
    ></canvas>
    if @lacks_gpu {
      <p class="hint" role="alert">"This page needs WebGPU."</p>
    } else {
      <Controls/>
    }
  </main>
}
