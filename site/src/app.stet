// The page: it steps the world 60 times a second, and draws it.
import browser
import gpu
import graphics
import router
import shading { Vec2, vec2 }
import ./controls { Dock }
import ./film { Film }
import ./hand { Hand }
import ./legend { Legend }
import ./lens { Lens }
import ./picture
import ./tally { Tally }
import ./tools { Tool }
import ./world { World, is_melting }

// Once the world is made, oil is only swapped in a step, at the heat that the slider is set to.
claim never uses Film.try_swap except [World.new, World.step]
claim never uses World.step except [step_at_set_heat]

// The film is only ever touched by the hand, and its posts and paint only changed by a touch.
claim never uses World.touch except [Hand.move_to, Hand.rest]
claim never uses Film.set_post except [World.touch]
claim never uses Film.paint except [World.touch]

const step_ms = 1000.0 / 60.0

var screen: HTMLCanvasElement? = none
var has_gpu: Bool? = none
var tally = Tally {}

// The id of the pointer that's pressing the tool on the film, if one is.
var presser: Int? = none

// The window's size in pixels, as it was at the latest move.
var window_size = vec2(1, 1)

// The pointer's moves since the last frame, to places on the film.
var moves: List<Move> = []

data Move { tool: Tool, at: Vec2, is_pressed: Bool }

const out_of_sight: Vec2 = vec2(-99, -99)

// There's only one tool, so while one finger presses it, the others are ignored.
fn has_tool(event: PointerEvent) -> Bool { @presser is none or @presser == event.id }

fn follow(event: PointerEvent, is_down: Bool) {
  size = vec2(F32(max(event.width, 1.0)), F32(max(event.height, 1.0)))

  // When the window changes, the film jumps under the pointer, and that isn't a stroke.
  if size != @window_size { lift_hand() }
  @window_size = size
  @presser = if is_down { event.id } else { none }
  at = Lens(size.x / size.y).on_film(vec2(F32(event.x), F32(event.y)) / size)
  record(Move { tool: controls.tool, at, is_pressed: is_down })
}

fn lift_hand() {
  @presser = none
  record(Move { tool: controls.tool, at: out_of_sight, is_pressed: false })
}

// While there's no GPU the film can't be seen, so a move only lifts the tool off it.
fn record(move: Move) {
  if @has_gpu == true { @moves.push(move) } else { @moves = [Move { ..move, is_pressed: false }] }
}

fn use_tool(edit hand: Hand, edit world: World) {
  (hand.dab.tool, hand.dab.paint) = (controls.tool, controls.paint)
  for move in replace(edit @moves, []) {
    hand.dab.tool = move.tool
    hand.move_to(edit world, move.at, move.is_pressed)
  }

  hand.rest(edit world)
}

fn step_at_set_heat(edit world: World) {
  claim world.plate.oven == controls.oven

  world.step(controls.oven)
}

// A browser may take its GPU away, as after a long sleep, and then have none for a while.
task find_gpu {
  loop {
    @has_gpu = await gpu.start()
    if @has_gpu == true {
      await gpu.lost()
      @has_gpu = none
    }

    await sleep(2s)
  }
}

// An address such as /?seed=7 always opens with the same film.
fn first_seed() -> u32 {
  u32.wrap(router.query("seed")?.to_int() else Random.below(1_000_000_000))
}

task play {
  var world = World(first_seed()), hand = Hand(:comb, out_of_sight)
  var last_frame = await Window.next_frame(), unspent = step_ms / 4.0
  loop {
    now = await Window.next_frame()

    // A slow machine gets a slower world, since catching up would only make its frames later.
    unspent = min(unspent + now - last_frame, 1.75 * step_ms)
    last_frame = now
    canvas = @screen else continue
    if @has_gpu != true or unspent < step_ms { continue }

    unspent -= step_ms
    graphics.resize_to_display(canvas)
    lens = Lens(F32(canvas.width) / F32(max(canvas.height, 1)))
    use_tool(edit hand, edit world)
    step_at_set_heat(edit world)
    picture.draw(canvas, lens, world, hand.dab, controls.shows_marks)
    @tally = Tally.of(world, lens)
  }
}

view Page() {
  <main class="dark">
    <canvas
      role="img"
      aria-label="A film of gold and ink oils, settling into stripes and dots."
      on.mount={@screen = element}
      on.pointerdown={
        lift_hand()
        follow(event, event.button == 0)
      }
      on.pointermove={if has_tool(event) { follow(event, @presser is not none) }}
      on.pointerup={if has_tool(event) { follow(event, false) }}
      on.pointercancel={if has_tool(event) { lift_hand() }}
      on.pointerleave={if has_tool(event) { lift_hand() }}
    ></canvas>
    <Legend tally={@tally} is_set_to_melt={is_melting(controls.oven)}/>
    <Dock/>
    if @has_gpu == false {
      <p class="no-gpu">"This page needs a browser with WebGPU."</p>
    }
  </main>
}
