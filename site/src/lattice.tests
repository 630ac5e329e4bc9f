import math { tau }
import shading { direction }

test "a cell's neighbors lie one step away, clockwise from its right" {
  cell = cell_at(vec2(each(40.0, 100.5), each(30.0, 31.0)))
  for side in 0..6 {
    offset = center_of(neighbor(cell, side)) - center_of(cell)
    expect (offset - direction(F32(side) * tau / 6)).length() < 0.001
  }
}

test "a cell is its neighbor's neighbor" (cell: Cell, side: Side) {
  expect neighbor(neighbor(cell, side), (side + 3) % 6) == cell
}

test "the way to a neighbor is one step long, even over an edge" {
  for cell in 0..cell_count {
    for side in 0..6 {
      way = way_between(center_of(cell), center_of(neighbor(cell, side)))
      expect (way - direction(F32(side) * tau / 6)).length() < 0.001
    }
  }
}

test "a step from any cell leads to its neighbor, once it's brought back onto the film" {
  for cell in 0..cell_count {
    expect wrapped(center_of(cell) + vec2(-0.2, 0.4)) == center_of(cell) + vec2(-0.2, 0.4)
    for side in 0..6 {
      at = wrapped(center_of(cell) + direction(F32(side) * tau / 6))
      expect (at - center_of(neighbor(cell, side))).length() < 0.001
    }
  }
}

test "every cell is found at its own center, and near it" {
  for cell in 0..cell_count {
    expect cell_at(center_of(cell)) == cell
    expect cell_at(center_of(cell) + vec2(-0.4, 0.4)) == cell
    expect snapped(center_of(cell) + vec2(-0.4, 0.4)) == center_of(cell)
  }
}

test "a circle covers just the cells inside it, even at an edge" {
  center = vec2(each(-30.0, 0.0, 77.3, 306.0), each(-2.0, 50.2, 184.0, 400.0))
  inside = List
    .filled_by(cell_count, cell => Cell(cell))
    .filter(cell => (center_of(cell) - center).length() <= 9.5)
  expect cells_within(center, 9.5) == inside
}

// A distance in tenths of a cell, which may be off the film.
type Tenths = Int where -400 <= it <= 3500

test "a circle of any size misses no cell inside it" (x: Tenths, y: Tenths, size: u8) {
  (center, radius) = (vec2(F32(x), F32(y)) / 10, F32(size) / 6)
  covered = Set.of(cells_within(center, radius))
  for cell in 0..cell_count {
    // Rounding may go either way on the rim itself.
    if (center_of(cell) - center).length() < radius - 0.001 { expect covered.has(cell) }
  }
}
