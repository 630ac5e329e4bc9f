// Which part of the film the window shows. The film always fills the window, so a little of it is
// cut off, and in a tall window it lies on its side.
import shading { Camera2d, Quad, Vec2, vec2 }
import ./lattice

pub data Lens { camera: Camera2d, is_sideways: Bool }

// `aspect` is the window's width over its height.
pub fn Lens.new(aspect: F32) -> Lens {
  is_sideways = aspect < 1
  whole = if is_sideways { flipped(lattice.size) } else { lattice.size }
  size = vec2(aspect, 1) * min(whole.x / aspect, whole.y)
  Lens { camera: Camera2d { top_left: (whole - size) / 2, size }, is_sideways }
}

fn flipped(at: Vec2) -> Vec2 { vec2(at.y, at.x) }

// Takes a place on the film to the camera's axes, or back again.
pub fn Lens.turn(self, at: Vec2) -> Vec2 {
  if @is_sideways { flipped(at) } else { at }
}

// The place on the film for a point in the window, which runs from (0, 0) to (1, 1).
pub fn Lens.on_film(self, uv: Vec2) -> Vec2 { @turn(@camera.top_left + uv * @camera.size) }

pub fn Lens.shows(self, at: Vec2) -> Bool {
  uv = (@turn(at) - @camera.top_left) / @camera.size
  0 <= uv.x <= 1 and 0 <= uv.y <= 1
}

// A square around a place on the film.
pub fn Lens.square(self, at: Vec2, radius: F32) -> Quad { Quad.square(@turn(at), radius) }
