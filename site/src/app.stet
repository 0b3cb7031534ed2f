// The page: it steps the world sixty times a second, and draws it on each frame.
import browser
import gpu
import graphics
import site
import ./design/design { Design, peg }
import ./physics/body { Mass }
import ./world { World }

const config = site.Config { wasm: ["site/src/physics/launch"] }
const step_seconds = 1.0 / 60.0

var screen: HTMLCanvasElement? = none
var has_gpu: Bool? = none

// A browser may take its GPU away, as after a long sleep, and then have none for a while.
task find_gpu {
  loop {
    @has_gpu = await gpu.start()
    if @has_gpu == true {
      await gpu.lost()
      @has_gpu = none
    }

    await sleep(2s)
  }
}

task play {
  run while @has_gpu == true and @screen is some(canvas)

  var world = World(Design { outline: [peg(-8, 0), peg(8, 0), peg(0, 8)] }, Mass {})
  var last_frame = await Window.next_frame(), unspent = step_seconds / 4.0
  loop {
    now = await Window.next_frame()

    // Steps are all the same length. A hidden tab gets no frames, so the gap is limited.
    unspent = min(unspent + (now - last_frame) / 1000.0, 4.25 * step_seconds)
    last_frame = now
    graphics.resize_to_display(canvas)
    while unspent >= step_seconds {
      world.step()
      unspent -= step_seconds
    }

    world.draw(canvas)
  }
}

view Page() {
  <main>
    <canvas
      role="img"
      aria-label="A shipyard on a narrow river"
      on.mount={@screen = element}
    ></canvas>
    if @has_gpu == false { <p>"This page needs WebGPU."</p> }
  </main>
}
