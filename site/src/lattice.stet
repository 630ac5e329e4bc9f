// The honeycomb of cells that the oils lie on. Neighbors are 1.0 apart, and y runs down.
//
// The cells are numbered along one long thread, which is wound into rows and then joined end to
// end. A row takes 306 and a half cells, so each is offset from the last by half a cell. That gives
// every cell six neighbors at the same six steps along the thread, and the film has no edges.
import shading { Vec2, round, vec2 }

pub const cell_count = 65536
pub const border_count = cell_count * 3

const cells_in_two_rows = 613
const row_count = 213
pub const row_height: F32 = 0.8660254

// The rectangle in which no cell appears twice.
pub const size: Vec2 = vec2(305, F32(row_count - 1) * row_height)

pub type Cell = Int where 0 <= it < cell_count

// A cell's sides are numbered clockwise, starting with the one on its right.
pub type Side = Int where 0 <= it < 6

// Where two cells meet. Each cell owns the borders on its sides 0, 1 and 2.
pub type Border = Int where 0 <= it < border_count

const steps: [u16; 6] = [1, 307, 306, cell_count - 1, cell_count - 307, cell_count - 306]

pub inline fn neighbor(cell: Cell, side: Side) -> Cell { (cell + steps[side]) % cell_count }

pub inline fn owner(border: Border) -> Cell { border % cell_count }

// The cell that's across a border from its owner.
pub inline fn partner(border: Border) -> Cell { neighbor(owner(border), border / cell_count) }

pub fn border_on(cell: Cell, side: Side) -> Border {
  claim if side < 3 {
    owner(result) == cell and partner(result) == neighbor(cell, side)
  }

  claim if side >= 3 {
    partner(result) == cell and owner(result) == neighbor(cell, side)
  }

  if side < 3 { side * cell_count + cell } else { (side - 3) * cell_count + neighbor(cell, side) }
}

pub fn center_of(cell: Cell) -> Vec2 { on_thread(cell * 2) }

// The place that's this many half cells along the thread.
fn on_thread(halves: Size) -> Vec2 {
  vec2(F32(halves % cells_in_two_rows) / 2, F32(halves / cells_in_two_rows) * row_height)
}

// The nearest cell in the nearest row. Outside the rectangle, the film repeats.
pub fn cell_at(at: Vec2) -> Cell {
  along_thread = round(round(at.y / row_height) * (F32(cells_in_two_rows) / 2) + at.x)
  (along_thread + cell_count).to_int_clamped(0, cell_count * 3) % cell_count
}

// The center of that cell, or of the repeat of it that's here.
pub fn snapped(at: Vec2) -> Vec2 {
  row = round(at.y / row_height)
  vec2(round(at.x + row / 2) - row / 2, row * row_height)
}

// Moving by either of these leads back to the same cell: once across the film, or once down it.
const once_across: Vec2 = vec2(F32(cells_in_two_rows) / 2, -row_height)

const once_down: Vec2 =
  vec2(cell_count - (row_count + 1) * once_across.x, (row_count + 1) * row_height)

// The way between two nearby places, which may lead over one edge and in at the other.
pub fn way_between(from: Vec2, to: Vec2) -> Vec2 {
  way = to - from - once_down * round((to.y - from.y) / once_down.y)
  way - once_across * round(way.x / once_across.x)
}

// A place that's over an edge comes in at the other, and one that's on the film stays as it is.
pub fn wrapped(at: Vec2) -> Vec2 {
  (halves, row) = (round(at.x * 2), round(at.y / row_height))
  along_thread = (row * cells_in_two_rows + halves).to_int_clamped().floor_mod(cell_count * 2)
  at + (on_thread(along_thread) - vec2(halves / 2, row * row_height))
}

pub spec fn is_within(cell: Cell, center: Vec2, radius: F32) -> Bool {
  (center_of(cell) - center).length() <= radius
}

// The cells that a circle covers. It stops at the rectangle's edges, as a brush should.
pub fn cells_within(center: Vec2, radius: F32) -> List<Cell> {
  claim every cell in result { is_within(cell, center, radius) }

  top = ((center.y - radius) / row_height).to_int_clamped(0, row_count)
  bottom = ((center.y + radius) / row_height).to_int_clamped(0, row_count)
  left = (center.x - radius).to_int_clamped(0, cells_in_two_rows)
  right = (center.x + radius).to_int_clamped(0, cells_in_two_rows)

  var cells = List<Cell>()
  for row in top..=bottom {
    for cell in row_start(row) + left..min(row_start(row) + right + 1, row_start(row + 1)) {
      if (center_of(cell) - center).length() <= radius { cells.push(cell) }
    }
  }

  cells
}

fn row_start(row: Size) -> Size { min((row * cells_in_two_rows + 1) / 2, cell_count) }
