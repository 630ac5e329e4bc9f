// The marks that follow flaws from one survey to the next. When two flaws vanish together, their
// marks slide into each other and leave a flash. The film's edges are joined, so every distance
// here is by the short way.
import bytes { Bytes }
import shading { Vec2, saturate }
import ./cost { stripe_spacing }
import ./flaws { Flaw, Kind }
import ./lattice { way_between, wrapped }

// A flaw that has moved less than this has stayed put.
const wobble: F32 = 2

// A flaw moves by hopping to the next stripe, and may change its kind as it does.
const longest_hop: F32 = stripe_spacing * 1.2
const widest_pair: F32 = stripe_spacing * 2

// A mark this near its goal is put on it. Otherwise it might stay just outside the window for good.
const last_gap: F32 = 0.01

const fade_per_step: F32 = 1.0 / 50
const flash_per_step: F32 = 1.0 / 80

// A mark is `lost` if its flaw has gone, and `canceled` if another mark's went with it. It's
// `hidden` if its flaw is where flaws aren't marked, and then all that it does is fade.
pub type State = present | lost | canceled | hidden

// `at` glides toward `goal`, and `strength` fades in to 1, or out to 0.
pub data Mark { kind: Kind, at: Vec2, goal: Vec2, strength: F32 = 0, state: State = :present }

// `progress` runs from 0 to 1.
pub data Flash { at: Vec2, progress: F32 = 0 }

pub type Marks {
  pub readonly all: List<Mark> = [],
  pub readonly flashes: List<Flash> = [],
  pub readonly canceled_pairs: Int = 0,
  last_found: List<Flaw> = [],
}

pub Marks is Bytes { flashes as "ripples" }

pub fn Marks.new() -> Marks { Marks {} }

// Leaves one mark present for each flaw that was found, unless its place is hidden.
pub fn Marks.follow(edit self, found: [Flaw], is_hidden: fn(Vec2) -> Bool) {
  // A mark that's hidden, now or earlier, is left as it was and stays hidden.
  claim every k, mark in old @all {
    if mark.state == :hidden or (mark.state != :canceled and is_hidden(mark.goal)) {
      identical(@all[k], Mark { ..mark, state: :hidden })
    }
  }

  claim if every mark in old @all { is_hidden(mark.goal) } {
    @canceled_pairs == old @canceled_pairs
  }

  // Each pair that's counted is two more canceled marks, and one more flash.
  claim @canceled_marks() - old @canceled_marks() == 2 * (@canceled_pairs - old @canceled_pairs)
  claim @flashes.size - old @flashes.size == @canceled_pairs - old @canceled_pairs

  for edit mark in @all {
    if mark.state == :present { mark.state = :lost }
  }

  @hide_lost(is_hidden)
  hidden = found.filter(flaw => is_hidden(flaw.at))
  var flaws = found.filter(flaw => not is_hidden(flaw.at))

  // Flaws that have stayed put are matched first, so that a neighbor's mark can't take them. Either
  // a wobble or a hop may have taken a flaw into hiding.
  @match_up(edit flaws, wobble)
  @hide_lost(at => hidden.any(flaw => flaw.is_near(at, wobble)))
  @match_up(edit flaws, longest_hop)
  earlier = replace(edit @last_found, found)
  @hide_lost(
    at => hidden.any(flaw => flaw.is_near(at, longest_hop) and has_arrived(flaw, found, earlier))
  )
  for flaw in flaws {
    @all.push(Mark { kind: flaw.kind, at: flaw.at, goal: flaw.at })
  }

  spec matched = self
  for index in 0..@all.size {
    invariant @changed_only_lost(matched)
    invariant @flashes.size - old @flashes.size == @canceled_pairs - old @canceled_pairs
    invariant @canceled_marks() - matched.canceled_marks()
      == 2 * (@canceled_pairs - matched.canceled_pairs)
    invariant if every mark in matched.all { mark.state != :lost } {
      @canceled_pairs == matched.canceled_pairs
    }

    @try_to_cancel(index)
  }
}

spec fn Marks.canceled_marks(self) -> Int { @all.count(mark => mark.state == :canceled) }

spec fn Marks.changed_only_lost(self, earlier: Marks) -> Bool {
  @all.size == earlier.all.size
    and every k, mark in earlier.all { mark.state == :lost or identical(@all[k], mark) }
}

fn Marks.hide_lost(edit self, should_hide: fn(Vec2) -> Bool) {
  claim @changed_only_lost(old self) and @canceled_marks() == old @canceled_marks()
  claim every k, mark in old @all {
    if mark.state == :lost and should_hide(mark.goal) {
      identical(@all[k], Mark { ..mark, state: :hidden })
    }
  }

  for edit mark in @all {
    if mark.state == :lost and should_hide(mark.goal) { mark.state = :hidden }
  }
}

// Whether a flaw's place has more flaws than it had, so that one may have hopped there.
fn has_arrived(flaw: Flaw, found: [Flaw], earlier: [Flaw]) -> Bool {
  found.count(other => other.is_near(flaw.at, wobble))
    > earlier.count(other => other.is_near(flaw.at, wobble))
}

// Gives each lost mark the nearest flaw within its reach, and takes that flaw off the list.
fn Marks.match_up(edit self, edit flaws: List<Flaw>, reach: F32) {
  claim @changed_only_lost(old self) and @canceled_marks() == old @canceled_marks()

  for edit mark in @all {
    if mark.state != :lost { continue }
    index = nearest(flaws.size, mark.goal, reach, k => flaws[k].at) else continue
    flaw = flaws.swap_remove(index)
    (mark.kind, mark.goal, mark.state) = (flaw.kind, flaw.at, :present)
  }
}

fn Marks.try_to_cancel(edit self, first: Size) {
  claim @flashes.size - old @flashes.size == @canceled_pairs - old @canceled_pairs
  claim @changed_only_lost(old self)
  claim @canceled_marks() - old @canceled_marks() == 2 * (@canceled_pairs - old @canceled_pairs)

  if not @all[first].can_cancel() { return }
  second = nearest(@all.size, @all[first].goal, widest_pair, k => {
    if k != first and @all[k].can_cancel() { @all[k].goal } else { none }
  }) else return

  middle = wrapped(@all[first].goal + way_between(@all[first].goal, @all[second].goal) / 2)
  for index in [first, second] { (@all[index].goal, @all[index].state) = (middle, :canceled) }
  @flashes.push(Flash { at: middle })
  @canceled_pairs += 1
}

// A flaw that was gone before its mark could be seen doesn't count.
fn Mark.can_cancel(self) -> Bool { @state == :lost and @strength > 0.5 }

// The index of the nearest of some places, if it's within reach.
fn nearest(count: Size, from: Vec2, reach: F32, place: fn(Size) -> Vec2?) -> Size? {
  claim if result is some(index) { place(index) is not none }

  var best: Size? = none, best_square = reach * reach
  for index in 0..count {
    at = place(index) else continue

    // Most places are too many rows away, either way round. A side edge only shifts them by one.
    if reach + 1 < (at.y - from.y).abs() < lattice.size.y - reach { continue }
    square = way_between(from, at).length_squared()
    if square < best_square { (best, best_square) = (index, square) }
  }

  best
}

pub fn Marks.step(edit self) {
  // Only a survey cancels a mark or brings one back, and a hidden mark stands still.
  claim @canceled_pairs == old @canceled_pairs and @flashes.size <= old @flashes.size
  claim every mark in @all {
    any earlier in old @all {
      mark.state == earlier.state and (mark.state != :hidden or identical(mark.at, earlier.at))
    }
  }

  for edit mark in @all {
    if mark.state != :hidden {
      mark.at = glide(mark.at, mark.goal, if mark.state == :canceled { 0.12 } else { 0.05 })
    }

    fade = if mark.state == :present { fade_per_step } else { -fade_per_step }
    mark.strength = saturate(mark.strength + fade)
  }

  for edit flash in @flashes { flash.progress += flash_per_step }
  @all.retain(mark => mark.strength > 0)
  @flashes.retain(flash => flash.progress < 1)
}

fn glide(from: Vec2, goal: Vec2, share: F32) -> Vec2 {
  way = way_between(from, goal)
  if way.length() < last_gap { goal } else { wrapped(from + way * share) }
}
