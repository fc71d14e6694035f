// The page: it steps the world 60 times a second, and draws it on each frame.
import browser
import gpu
import graphics
import ./camera
import ./paint/painter { Painter }
import ./space
import ./world { World }

const step_ms = 1000.0 / space.steps_per_second

var screen: HTMLCanvasElement? = none
var has_gpu: Bool? = none

// A browser may take its GPU away, as after a long sleep, and then have none for a while.
task find_gpu {
  loop {
    @has_gpu = await gpu.start()
    if @has_gpu == true {
      await gpu.lost()
      @has_gpu = none
    }

    await sleep(2s)
  }
}

task play {
  run while @has_gpu == true and @screen is some(canvas)

  var world = World(1), painter = Painter()
  var last_frame = await Window.next_frame(), unspent = step_ms / 4.0
  loop {
    now = await Window.next_frame()

    // Steps are all the same length. A hidden tab gets no frames, so the gap is limited.
    unspent = min(unspent + now - last_frame, 4.25 * step_ms)
    last_frame = now
    while unspent >= step_ms {
      world.step()
      unspent -= step_ms
    }

    graphics.resize_to_display(canvas)
    painter.paint(canvas, world, camera.whole_view(F32(canvas.width) / F32(max(canvas.height, 1))))
  }
}

view Page() {
  <main>
    <canvas
      role="img"
      aria-label="Glowworms on the roof of a cave"
      on.mount={@screen = element}
    ></canvas>
    if @has_gpu == false { <p>"This page needs WebGPU."</p> }
  </main>
}
