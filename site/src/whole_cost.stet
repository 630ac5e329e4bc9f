// The cost of the whole film, and a proof that a swap changes it by just as much as it changes the
// local cost. So the local cost leaves nothing out. None of this runs.
import ./cost
import ./lattice {
  Border, Cell, Side, border_count, border_on, cell_count, neighbor, owner, partner,
}
import ./oils { Oils }
import ./plate { Plate }

pub spec fn of(oils: Oils, plate: Plate) -> Int { up_to(oils, plate, border_count) }

// The cost of the cells and the borders whose numbers are below `end`.
spec fn up_to(oils: Oils, plate: Plate, end: Int) -> Int {
  require 0 <= end <= border_count
  decreases end

  if end == 0 { return 0 }
  last = end - 1
  up_to(oils, plate, last)
    + (if last < cell_count { of_cell(oils, plate, last) } else { 0 })
    + cost.of_contrast(oils.gold[owner(last)], oils.gold[partner(last)])
    + cost.of_ties(oils.ties[last])
}

spec fn of_cell(oils: Oils, plate: Plate, cell: Cell) -> Int {
  cost.of_cell(oils.gold[cell], plate.heat_at(cell), plate.lure(cell))
}

pub proof fn follows_local_cost(before: Oils, after: Oils, plate: Plate, border: Border) {
  require after.differs_only_at(border, before)
  claim of(after, plate) - of(before, plate)
    == after.local_cost(plate, border) - before.local_cost(plate, border)

  follows_up_to(before, after, plate, border, border_count)
}

proof fn follows_up_to(before: Oils, after: Oils, plate: Plate, border: Border, end: Int) {
  require 0 <= end <= border_count and after.differs_only_at(border, before)
  decreases end
  claim up_to(after, plate, end) - up_to(before, plate, end)
    == local_up_to(after, plate, border, end) - local_up_to(before, plate, border, end)

  if end > 0 { follows_up_to(before, after, plate, border, end - 1) }
}

// The parts of the local cost that `up_to` has counted by `end`.
spec fn local_up_to(oils: Oils, plate: Plate, border: Border, end: Int) -> Int {
  counted_twice = cost.of_contrast(oils.gold[owner(border)], oils.gold[partner(border)])
  around_up_to(oils, plate, owner(border), end)
    + around_up_to(oils, plate, partner(border), end)
    + (if border < end { cost.of_ties(oils.ties[border]) - counted_twice } else { 0 })
}

spec fn around_up_to(oils: Oils, plate: Plate, cell: Cell, end: Int) -> Int {
  (if cell < end { of_cell(oils, plate, cell) } else { 0 })
    + side_up_to(oils, cell, 0, end)
    + side_up_to(oils, cell, 1, end)
    + side_up_to(oils, cell, 2, end)
    + side_up_to(oils, cell, 3, end)
    + side_up_to(oils, cell, 4, end)
    + side_up_to(oils, cell, 5, end)
}

spec fn side_up_to(oils: Oils, cell: Cell, side: Side, end: Int) -> Int {
  if border_on(cell, side) >= end { return 0 }
  cost.of_contrast(oils.gold[cell], oils.gold[neighbor(cell, side)])
}
