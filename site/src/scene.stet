// Draws each frame, from the bottom up. The world keeps nothing on the GPU, so it outlives one.
import browser
import gpu
import graphics { Fragment, Frame, RenderPass }
import shading { Vec2, black, vec2 }
import ./badges { badge_reach, flash_reach }
import ./fittings { post_reach }
import ./gloss
import ./lattice { center_of }
import ./lens { Lens }
import ./marks { Marks }
import ./relief { Relief }
import ./tools { Dab }
import ./world { World }

pub fn draw(
  canvas: HTMLCanvasElement,
  lens: Lens,
  world: World,
  cursor: Dab?,
  shows_marks: Bool,
  freshness: F32,
) {
  var frame = Frame(canvas)
  pixel_size = lens.camera.size.y / F32(frame.height)
  relief = Relief(edit frame, world, freshness)

  frame.render_to_screen(black, (edit pass) => {
    pass.camera = lens.camera
    pass.fill(pixel => gloss.color_at(relief, lens.on_film(pixel.uv), pixel_size))
    if shows_marks { draw_marks(edit pass, world.marks, lens, pixel_size) }
    pass.draw_quads(
      gpu.Buffer.of(world.oils.posts().map(post => center_of(post))),
      :alpha,
      post => lens.square(post, post_reach),
      (pixel, _) => fittings.post(from_center(pixel, post_reach), pixel_size),
    )
    if cursor is some(dab) { draw_cursor(edit pass, dab, lens, pixel_size) }
  })
}

fn draw_marks(edit pass: RenderPass, marks: Marks, lens: Lens, pixel_size: F32) {
  pass.draw_quads(
    gpu.Buffer.of(marks.all),
    :alpha,
    mark => lens.square(mark.at, badge_reach),
    (pixel, mark) => badges.badge(mark, from_center(pixel, badge_reach), pixel_size),
  )
  pass.draw_quads(
    gpu.Buffer.of(marks.flashes),
    :alpha,
    flash => lens.square(flash.at, flash_reach),
    (pixel, flash) => badges.glare_and_ring(flash, from_center(pixel, flash_reach)),
  )
}

// Where a pixel is in a square of this radius.
fn from_center(pixel: Fragment, radius: F32) -> Vec2 { (pixel.uv * 2 - 1) * radius }

fn draw_cursor(edit pass: RenderPass, dab: Dab, lens: Lens, pixel_size: F32) {
  (radius, heading, is_comb) = (dab.tool.radius, lens.turn(dab.heading), dab.tool == :comb)
  pass.draw_quads(
    gpu.Buffer.of([dab.at]),
    :alpha,
    at => lens.square(at, radius + 1),
    (pixel, _) => {
      offset = from_center(pixel, radius + 1)
      fittings.cursor(vec2(offset.dot(heading), offset.cross(heading)), radius, is_comb, pixel_size)
    },
  )
}
