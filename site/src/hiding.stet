// Where flaws are hidden. Only stripes have forks and loose ends, so none is marked where the film
// is melting or is painted for dots.
import ./cost { capacity, is_melting }
import ./lattice { Cell, Side, neighbor }
import ./oils { Oils }
import ./plate { Plate }

// Paint makes dots if either oil has this share of it, which is up to 45% gold or from 55%.
const least_percent_for_dots = 55

// This is all of a cell's neighbors but one, since two posts can touch across the film's edge.
const outvoting_neighbors = 5

const right_side: Side = 0

pub fn is_hidden(oils: Oils, plate: Plate, cell: Cell) -> Bool {
  // A place that has one kind of paint all around it goes by that, whatever it holds itself.
  claim if every side in 0..6 {
    not (capacity * 45 / 100 < oils.mixture(neighbor(cell, side)) < capacity * 55 / 100)
  } {
    result
  }

  claim if every side in 0..6 {
    capacity * 46 / 100 <= oils.mixture(neighbor(cell, side)) <= capacity * 54 / 100
  } {
    result == is_melting(plate.heat_at(cell))
  }

  is_melting(plate.heat_at(cell)) or is_among_dots(oils, cell)
}

// A cell that has a post, or once had, may have missed the paint, which doesn't get under one. So
// the paint is sampled clear of the post, and the sample stands unless its neighbors outvote it.
fn is_among_dots(oils: Oils, cell: Cell) -> Bool {
  sample = if oils.is_post[cell] { neighbor(cell, right_side) } else { cell }
  says_dots = makes_dots(oils.mixture(sample))
  var against = 0
  for side in 0..6 {
    if makes_dots(oils.mixture(neighbor(sample, side))) != says_dots { against += 1 }
  }

  if against >= outvoting_neighbors { not says_dots } else { says_dots }
}

fn makes_dots(gold: Int) -> Bool {
  ink = capacity - gold
  max(gold, ink) >= capacity * least_percent_for_dots / 100
}
