// The figures that the page shows.
import ./flaws { Kind }
import ./lens { Lens }
import ./marks { Marks }
import ./world { World }

pub data Tally { forks: Int = 0, loose_ends: Int = 0, canceled_pairs: Int = 0 }

pub fn Tally.of(world: World, lens: Lens) -> Tally {
  Tally {
    forks: count_in_view(world.marks, :fork, lens),
    loose_ends: count_in_view(world.marks, :loose_end, lens),
    canceled_pairs: world.marks.canceled_pairs,
  }
}

fn count_in_view(marks: Marks, kind: Kind, lens: Lens) -> Int {
  marks.all.count(mark => mark.state == :present and mark.kind == kind and lens.shows(mark.at))
}
