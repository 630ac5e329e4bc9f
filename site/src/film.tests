import ./cost { half_full }

const cell = 5000
const border = lattice.border_on(cell, 0)

// A mixed film with one speck of gold beside one of ink, which cost more than they save.
fn specked() -> Film {
  var film = Film(half_full)
  film.swap(border, 20)
  film
}

test "a cold film takes a swap that lowers the cost, or leaves it level" {
  trade = each(-15, -40)
  var film = specked()
  film.try_swap(Plate(0), border, trade, 0)
  expect Int(film.gold[cell]) == 1004 - trade and Int(film.gold[cell + 1]) == 1044 + trade
  expect Int(film.ties[border]) == 20 + trade
}

test "a cold film refuses a swap that raises the cost, whatever its luck" {
  var film = specked()
  film.try_swap(Plate(0), border, each(1, -41), 65535)
  expect film == specked()
}

test "a warm film takes a small rise, but only with luck" {
  var film = specked()
  film.try_swap(Plate(50), border, 5, 0)
  expect film == specked()
  film.try_swap(Plate(50), border, 5, 65535)
  expect film.ties[border] == 25
}

test "a post takes no part in a swap" {
  var film = specked()
  film.set_post(each(cell, cell + 1), true)
  film.try_swap(Plate(255), border, -15, 65535)
  expect film.gold == specked().gold
}

test "a swap stretches a tie for each drop, so both cells keep their mixtures" {
  crossed = lattice.border_on(each(0, cell, cell_count - 1), each(0..6))
  var film = Film(900)
  film.swap(crossed, 20)
  expect film.gold[owner(crossed)] == 880 and film.gold[partner(crossed)] == 920
  expect film.mixture(owner(crossed)) == 900 and film.mixture(partner(crossed)) == 900
}
