// Finds the places where a gold stripe forks or stops.
import bytes { Bytes }
import shading { Vec2 }
import ./cost { Drops, half_full }
import ./lattice { cell_count, center_of, way_between }
import ./skeleton { Skeleton }

// A cell has to pass half full by this many drops to count as changed. Otherwise a thin neck of
// gold would flicker between a fork and a loose end.
const margin = 40

pub type Kind = fork | loose_end

pub data Flaw { kind: Kind, at: Vec2 }

pub fn Flaw.is_near(self, place: Vec2, reach: F32) -> Bool {
  way_between(place, @at).length_squared() < reach * reach
}

pub type Finder { is_gold: List<Bool> } where is_gold.size == cell_count

pub Finder is Bytes

pub fn Finder.new() -> Finder { Finder { is_gold: List.filled(cell_count, false) } }

pub fn Finder.find(edit self, gold: [Drops]) -> List<Flaw> {
  require gold.size == cell_count

  for cell in 0..cell_count {
    @is_gold[cell] =
      gold[cell] > (if @is_gold[cell] { half_full - margin } else { half_full + margin })
  }

  skeleton = Skeleton(gold, @is_gold)
  var flaws = List<Flaw>()
  for cell in skeleton.cells {
    if skeleton.is_tip(cell) { flaws.push(Flaw { kind: :loose_end, at: center_of(cell) }) }
    if skeleton.is_fork(cell) { flaws.push(Flaw { kind: :fork, at: center_of(cell) }) }
  }

  flaws
}
