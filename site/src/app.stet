// The page: it steps the world 60 times a second, and draws it.
import browser
import gpu
import graphics
import router
import ./legend { Legend }
import ./lens { Lens }
import ./picture
import ./tally { Tally }
import ./world { World, gentle_heat }

const step_ms = 1000.0 / 60.0

var screen: HTMLCanvasElement? = none
var has_gpu: Bool? = none
var tally = Tally {}

// A browser may take its GPU away, as after a long sleep, and then have none for a while.
task find_gpu {
  loop {
    @has_gpu = await gpu.start()
    if @has_gpu == true {
      await gpu.lost()
      @has_gpu = none
    }

    await sleep(2s)
  }
}

// An address such as /?seed=7 always opens with the same film.
fn first_seed() -> u32 {
  u32.wrap(router.query("seed")?.to_int() else Random.below(1_000_000_000))
}

task play {
  var world = World(first_seed())
  var last_frame = await Window.next_frame(), unspent = step_ms / 4.0
  loop {
    now = await Window.next_frame()

    // A slow machine gets a slower world, since catching up would only make its frames later.
    unspent = min(unspent + now - last_frame, 1.75 * step_ms)
    last_frame = now
    canvas = @screen else continue
    if @has_gpu != true or unspent < step_ms { continue }

    unspent -= step_ms
    world.step(gentle_heat)
    graphics.resize_to_display(canvas)
    lens = Lens(F32(canvas.width) / F32(max(canvas.height, 1)))
    picture.draw(canvas, lens, world)
    @tally = Tally.of(world, lens)
  }
}

view Page() {
  <main class="dark">
    <canvas
      role="img"
      aria-label="A film of gold and ink oils, settling into stripes and dots."
      on.mount={@screen = element}
    ></canvas>
    <Legend tally={@tally}/>
    if @has_gpu == false {
      <p class="no-gpu">"This page needs a browser with WebGPU."</p>
    }
  </main>
}
