import ./cost { half_full, stripe_spacing }
import ./lattice { cell_count, partner }

fn settled(sweeps: Size) -> Oils {
  var oils = Oils(half_full), sweeper = Sweeper(1)
  for _ in 0..sweeps { sweeper.sweep(edit oils, Plate(48)) }
  oils
}

test "a mixed film separates, into stripes that are as far apart as the comb expects" {
  oils = settled(400)
  expect oils.gold.count(gold => (Int(gold) - half_full).abs() > 200) > cell_count * 2 / 3

  // On average, a step in any direction crosses 4 / (pi * spacing) of the stripes' edges.
  var crossings = 0
  for border in 0..border_count {
    if (oils.gold[owner(border)] > half_full) != (oils.gold[partner(border)] > half_full) {
      crossings += 1
    }
  }

  expect (1.273 * F32(border_count) / F32(crossings) - stripe_spacing).abs() < 0.2
}
