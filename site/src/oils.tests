import ./cost { half_full }

const cell = 5000
const border = lattice.border_on(cell, 0)

// A mixed film with one speck of gold beside one of ink, which cost more than they save.
fn specked() -> Oils {
  var oils = Oils(half_full)
  oils.swap(border, 20)
  oils
}

test "a cold film takes a swap that lowers the cost, or leaves it level" {
  trade = each(-15, -40)
  var oils = specked()
  oils.try_swap(Plate(0), border, trade, 0)
  expect Int(oils.gold[cell]) == 1004 - trade and Int(oils.gold[cell + 1]) == 1044 + trade
  expect Int(oils.ties[border]) == 20 + trade
}

test "a cold film refuses a swap that raises the cost, whatever its luck" {
  var oils = specked()
  oils.try_swap(Plate(0), border, each(1, -41), 65535)
  expect oils == specked()
}

test "a warm film takes a small rise, but only with luck" {
  var oils = specked()
  oils.try_swap(Plate(50), border, 5, 0)
  expect oils == specked()
  oils.try_swap(Plate(50), border, 5, 65535)
  expect oils.ties[border] == 25
}

test "a post takes no part in a swap" {
  var oils = specked()
  oils.set_post(each(cell, cell + 1), true)
  oils.try_swap(Plate(255), border, -15, 65535)
  expect oils.gold == specked().gold
}

test "a swap stretches a tie for each drop, so both cells keep their mixtures" {
  crossed = lattice.border_on(each(0, cell, cell_count - 1), each(0..6))
  var oils = Oils(900)
  oils.swap(crossed, 20)
  expect oils.gold[owner(crossed)] == 880 and oils.gold[partner(crossed)] == 920
  expect oils.mixture(owner(crossed)) == 900 and oils.mixture(partner(crossed)) == 900
}
