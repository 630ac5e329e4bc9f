// Puts the film on the canvas, for as long as there's a GPU to draw it, and counts what's in view.
import browser
import gpu
import graphics
import ./card_counts { CardCounts }
import ./dock
import ./lens { Lens }
import ./scene
import ./studio { Studio }

pub var canvas: HTMLCanvasElement? = none

// This is none until the browser has answered.
pub var has_gpu: Bool? = none

var has_film = false
pub live is_shown = @has_gpu == true and @has_film

pub var counts: CardCounts? = none

pub fn attach(element: HTMLCanvasElement) { @canvas = element }

// A browser may take its GPU away, as after a long sleep, and then have none for a while.
task find_gpu {
  loop {
    @has_gpu = await gpu.start()
    if @has_gpu == true {
      await gpu.lost()
      @has_gpu = none
    }

    await sleep(2s)
  }
}

// relief.stet says what `freshness` is. At 1, the film is drawn just as it is.
pub fn show(studio: Studio, freshness: F32) {
  @has_film = true
  element = @canvas else return
  graphics.resize_to_display(element)
  lens = lens_of(element)
  @counts = CardCounts.of(studio.film.world, lens)
  if @has_gpu != true { return }
  scene.draw(element, lens, studio.film.world, studio.hand.dab, dock.shows_marks, freshness)
}

pub fn lens_of(element: HTMLCanvasElement) -> Lens {
  Lens(F32(element.width) / F32(max(element.height, 1)))
}
