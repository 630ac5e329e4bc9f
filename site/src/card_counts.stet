// The figures that the card shows.
import ./cost { is_melting }
import ./flaws { Kind }
import ./lens { Lens }
import ./marks { Marks }
import ./world { World }

// If the film `was_melting`, all of its flaws were hidden, so their counts mean nothing.
pub type CardCounts {
  pub readonly forks: Int,
  pub readonly loose_ends: Int,
  pub readonly canceled_pairs: Int,
  pub readonly was_melting: Bool,
}

// This is none until the film has first been counted.
pub fn CardCounts.of(world: World, lens: Lens) -> CardCounts? {
  if world.age == 0 { return none }
  CardCounts {
    forks: count_in_view(world.marks, :fork, lens),
    loose_ends: count_in_view(world.marks, :loose_end, lens),
    canceled_pairs: world.marks.canceled_pairs,
    was_melting: is_melting(world.plate.heat),
  }
}

fn count_in_view(marks: Marks, kind: Kind, lens: Lens) -> Int {
  marks.all.count(mark => mark.state == :present and mark.kind == kind and lens.shows(mark.at))
}
