// The Picture command.
import browser
import ./dock
import ./scene
import ./screen
import ./studio { Studio }

// Draws the last frame again, without the tool, on a canvas that the next frame won't draw over.
pub fn take_picture(studio: Studio) {
  canvas = screen.canvas else return
  sheet = document.create_element("canvas")
  sheet.width = canvas.width
  sheet.height = canvas.height
  freshness: F32 = if studio.is_paused { 1 } else { 0 }
  scene.draw(sheet, screen.lens_of(canvas), studio.film.world, none, dock.shows_marks, freshness)
  download_picture(sheet)
}

action download_picture(sheet: HTMLCanvasElement) {
  overlap if running

  // The GPU isn't sent what was drawn until this event is over.
  await sleep(1ms)
  png = await sheet.blob("image/png") else return
  Files.download(File([png], "oils.png", type: "image/png"))
}
