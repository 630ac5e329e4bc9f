// Offers swaps at one border after another. oils.stet decides which are taken.
import random
import ./cost { Heat, capacity, contrast_weight }
import ./lattice { Border, border_count, owner }
import ./oils { Oils, Trade }
import ./plate { Plate }
import ./whole_cost

// Dividing the slope by about 25 weights would give the cheapest trade. This overshoots that by
// half, which still lowers the cost, and lets a pattern settle several times sooner.
const stiffness = 17 * contrast_weight

// Shaking any harder than this would only hide a melt in noise.
const most_shaking_heat: Heat = 80

// The borders are visited in a shuffled order, since going row by row would itself comb the
// stripes.
pub type Sweeper { seed: u32, order: Frozen<List<Border>>, dice: u32 }
  claim @order.value == shuffled(@seed)

// The order would nearly double the size of a saved film, so it's made again from the seed.
pub Sweeper is StandIn {
  fn stand_in(self) -> (u32, u32) { (@seed, @dice) }

  fn from_stand_in(take saved: (u32, u32)) -> Sweeper? {
    Sweeper { ..Sweeper(saved.0), dice: saved.1 }
  }
}

pub fn Sweeper.new(seed: u32) -> Sweeper {
  Sweeper { seed, order: Frozen.of(shuffled(seed)), dice: seed }
}

fn shuffled(seed: u32) -> List<Border> {
  var order = List.filled_by(border_count, border => Border(border)), rng = random.new(seed)
  rng.shuffle(edit order)
  order
}

// Offers one swap at every border.
pub fn Sweeper.sweep(edit self, edit oils: Oils, plate: Plate) {
  claim oils.total_gold() == old oils.total_gold() and oils.total_ink() == old oils.total_ink()
  claim oils.has_posts_of(old oils)
  claim oils.has_mixtures_of(old oils)
  claim if plate.is_cold() { whole_cost.of(oils, plate) <= whole_cost.of(old oils, plate) }

  var dice = @dice
  for border in @order {
    // Each swap keeps these four rules, and so the whole sweep does.
    invariant oils.total_gold() == old oils.total_gold()
      and oils.total_ink() == old oils.total_ink()
    invariant oils.has_posts_of(old oils)
    invariant oils.has_mixtures_of(old oils)
    invariant if plate.is_cold() { whole_cost.of(oils, plate) <= whole_cost.of(old oils, plate) }

    spec before = oils

    dice = dice *% 1664525 +% 1013904223
    trade = propose(oils.slope(plate, border), plate.heat_at(owner(border)), u8(dice >> 24))
    oils.try_swap(plate, border, trade, u16.wrap(dice >> 8))
    proof whole_cost.follows_local_cost(before, oils, plate, border)
  }

  @dice = dice
}

// A trade that heads downhill, and that heat shakes by up to a third of a drop for each degree.
inline fn propose(slope: Int, heat: Heat, roll: u8) -> Trade {
  shake = (2 * Int(roll) - 255) * min(heat, most_shaking_heat) / 768
  (shake - slope / stiffness).clamp(-capacity, capacity)
}
