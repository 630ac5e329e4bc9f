import ./cost { Drops }

const cell = 5000

// A film of stripes, but for this mixture in each of these cells.
fn painted(cells: [Cell], mixture: Drops) -> Oils {
  var oils = Oils(1024)
  for at in cells { oils.paint(at, mixture) }
  oils
}

fn first_neighbors(center: Cell, count: Int) -> List<Cell> {
  List.filled_by(count, side => neighbor(center, side))
}

test "flaws are hidden at the same distance from an even mixture, for gold as for ink" {
  (mixture, is_for_dots) = each((922, true), (923, false), (1125, false), (1126, true))
  expect is_hidden(Oils(Drops(mixture)), Plate(0), cell) == is_for_dots
}

test "a cell goes by its own paint, unless five or six of its neighbors are unlike it" {
  count = each(0..=6)
  around = first_neighbors(cell, count)
  expect is_hidden(painted(around, 839), Plate(0), cell) == (count >= 5)
  expect is_hidden(painted(around + [cell], 839), Plate(0), cell) == (count >= 2)
}

test "a post goes by the cell on its right" {
  side = each(0..6)
  beside = neighbor(cell, side)

  // This is the smallest patch of dots that isn't outvoted, and it leaves the post out.
  var oils = painted([beside, neighbor(beside, side), neighbor(beside, (side + 1) % 6)], 839)
  expect not is_hidden(oils, Plate(0), cell)
  oils.set_post(cell, true)
  expect is_hidden(oils, Plate(0), cell) == (side == 0)
}
