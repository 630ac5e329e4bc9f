// The page: it steps the world 60 times a second, and draws it.
import browser
import gpu
import graphics
import ./picture
import ./world { World, gentle_heat }

const step_ms = 1000.0 / 60.0

var screen: HTMLCanvasElement? = none
var has_gpu: Bool? = none

// A browser may take its GPU away, as after a long sleep, and then have none for a while.
task find_gpu {
  loop {
    @has_gpu = await gpu.start()
    if @has_gpu == true {
      await gpu.lost()
      @has_gpu = none
    }

    await sleep(2s)
  }
}

task play {
  var world = World(u32(Random.below(1_000_000_000)))
  var last_frame = await Window.next_frame(), unspent = step_ms / 4.0
  loop {
    now = await Window.next_frame()

    // A slow machine gets a slower world, since catching up would only make its frames later.
    unspent = min(unspent + now - last_frame, 1.75 * step_ms)
    last_frame = now
    canvas = @screen else continue
    if @has_gpu != true or unspent < step_ms { continue }

    unspent -= step_ms
    world.step(gentle_heat)
    graphics.resize_to_display(canvas)
    picture.draw(canvas, world)
  }
}

view Page() {
  <main>
    <canvas
      role="img"
      aria-label="A film of gold and ink oils, settling into stripes and dots."
      on.mount={@screen = element}
    ></canvas>
    if @has_gpu == false {
      <p class="no-gpu">"This page needs a browser with WebGPU."</p>
    }
  </main>
}
