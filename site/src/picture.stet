// Draws the world, from the bottom up. The world keeps nothing on the GPU, so it outlives one.
import browser
import graphics { Frame }
import shading { black }
import ./lens { Lens }
import ./oil
import ./relief { Relief }
import ./world { World }

pub fn draw(canvas: HTMLCanvasElement, world: World) {
  var frame = Frame(canvas)
  lens = Lens(F32(frame.width) / F32(frame.height))
  pixel_size = lens.camera.size.y / F32(frame.height)
  relief = Relief(edit frame, world.film)

  frame.render_to_screen(black, (edit pass) => {
    pass.camera = lens.camera
    pass.fill(pixel => oil.color_at(relief, lens.on_film(pixel.uv), pixel_size))
  })
}
