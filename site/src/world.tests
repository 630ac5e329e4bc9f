import shading { vec2 }
import ./tools { least_gold, most_gold }

const middle: Vec2 = vec2(152, 92)

fn play_seconds(edit world: World, seconds: u8, heat: Heat = opening_heat) {
  for _ in 0..Int(seconds) * 60 { world.step(heat) }
}

fn flaw_count(world: World) -> Int { world.marks.all.count(mark => mark.state == :present) }

test "at the opening heat, most flaws cancel in pairs" {
  set_time_limit(120s)
  var world = World(1)
  play_seconds(edit world, 1)
  at_first = flaw_count(world)
  play_seconds(edit world, 12)
  expect 0 < flaw_count(world) < at_first / 2
  expect world.marks.canceled_pairs > at_first / 4
}

fn opened_for(seconds: u8) -> World {
  var world = World(7)
  play_seconds(edit world, seconds)
  world
}

// Takes a step, and returns where each flash that it began is.
fn flashes_in_step(edit world: World, heat: Heat = opening_heat) -> List<Vec2> {
  world.step(heat)
  world.marks.flashes.filter(flash => flash.progress < 0.02).map(flash => flash.at)
}

test "melting the whole film cancels nothing" {
  set_time_limit(120s)
  heat: Heat = each(112, 160)
  var world = opened_for(2)
  pairs = world.marks.canceled_pairs
  for _ in 0..60 { expect flashes_in_step(edit world, heat: heat).is_empty() }
  expect world.marks.canceled_pairs == pairs and world.marks.all.is_empty()
}

test "nothing flashes where the lamp melts the film, though pairs still do elsewhere" {
  set_time_limit(120s)
  var world = opened_for(2), flashes = 0
  for _ in 0..180 {
    world.touch(Dab { tool: :warm, at: middle })
    for at in flashes_in_step(edit world) {
      expect world.plate.heat_at(cell_at(at)) < 112
      flashes += 1
    }
  }

  expect flashes > 0
}

test "the marks that paint covers fade where they are" {
  set_time_limit(120s)
  var world = opened_for(2)
  for x in 0..305 {
    world.touch(Dab { tool: :paint, at: vec2(F32(x), middle.y), paint: 41 })
  }

  places = marks_under_stroke(world).map(mark => mark.at)
  expect places.size > 20
  for _ in 0..60 {
    expect flashes_in_step(edit world).all(at => not is_under_stroke(at))
    expect marks_under_stroke(world).all(mark => places.has(mark.at))
  }

  expect marks_under_stroke(world).is_empty()
}

fn is_under_stroke(at: Vec2) -> Bool { (at.y - middle.y).abs() < 16 }

// This leaves out the pairs that had met before the paint came.
fn marks_under_stroke(world: World) -> List<marks.Mark> {
  world.marks.all.filter(mark => mark.state != :canceled and is_under_stroke(mark.goal))
}

test "paint hides the flaws at posts too" {
  var world = World(7)
  for flaw in world.finder.find(world.oils.gold) { world.place_post(flaw.at) }
  world.survey()
  expect world.marks.all.any(mark => world.oils.is_post[cell_at(mark.goal)])
  world.paint(cells_within(middle, 400), 41)
  world.survey()
  expect flaw_count(world) == 0
}

// Each share gets a dab of its own, in rows of eight.
fn place_for(share: Percent) -> Vec2 {
  k = share - least_gold
  vec2(F32(19 + k % 8 * 38), F32(19 + k / 8 * 36))
}

// A cell and its six neighbors.
const smallest_dot = 7

// Whether a dab has at least two dots' worth of each oil, well inside its rim.
fn has_pattern(world: World, at: Vec2) -> Bool {
  cells = cells_within(at, 10)
  cells.count(cell => world.oils.gold[cell] > half_full + 40) >= 2 * smallest_dot
    and cells.count(cell => world.oils.gold[cell] < half_full - 40) >= 2 * smallest_dot
}

test "every share that can be painted settles into stripes or dots" {
  set_time_limit(120s)
  shares = List.filled_by(most_gold - least_gold + 1, k => Percent(least_gold + k))
  var world = opened_for(2)
  for share in shares {
    world.touch(Dab { tool: :paint, at: place_for(share), paint: share })
  }

  play_seconds(edit world, 10)
  for share in shares {
    expect world.oils.mixture(cell_at(place_for(share))) == 2048 * share / 100
  }

  expect shares.filter(share => not has_pattern(world, place_for(share))) == []
}

// A world that's quick to make, since its oils haven't begun to separate.
pub fn blank() -> World {
  World { oils: Oils(half_full), plate: Plate(0), sweeper: Sweeper(1) }
}

test "a tap anywhere on the film has a cell under it, even at the very edge" {
  for x in 0..=610 {
    for y in 0..=367 {
      at = vec2(F32(x), F32(y)) / 2
      expect (center_of(cell_at(at)) - at).length() < 0.67
    }
  }
}

test "a tap that's off the film, or nowhere, places no post" {
  var world = blank()
  nowhere = F32(-1).sqrt()
  at = each(vec2(-3, 50), vec2(309, 50), vec2(50, -3), vec2(50, 188), vec2(nowhere, nowhere))
  world.touch(Dab { tool: :post, at })
  expect world.oils.posts().is_empty()
}

// These are all in one corner of the film, so that taps are often close together.
type Column = Int where 0 <= it < 24
type Row = Int where 0 <= it < 12
data Tap { is_pull: Bool, column: Column, row: Row }

fn is_near(a: Vec2, b: Vec2, reach: F32) -> Bool { (a - b).length() <= reach }

test "posts and their coats agree with a plain list of places" (taps: List<Tap>) {
  var world = blank(), places = List<Vec2>()
  for tap in taps {
    center = vec2(F32(tap.column) + F32(tap.row % 2) / 2, F32(tap.row) * 0.8660254)
    at = center + vec2(0.31, -0.2)
    world.touch(Dab { tool: if tap.is_pull { :pull } else { :post }, at })
    if tap.is_pull {
      places.retain(place => not is_near(place, at, 9))
    } else if not places.any(place => is_near(place, center, 4.2)) {
      places.push(center)
    }

    posts = world.oils.posts().map(post => center_of(post))
    expect posts.size == places.size and places.all(place => posts.has(place))
  }

  for _ in 0..90 { world.plate.fade() }
  for cell in 0..cell_count {
    is_coated = places.any(place => is_near(place, center_of(cell), 2.1))
    expect world.plate.lure(cell) == if is_coated { 90 } else { 0 }
  }
}

test "paint hides flaws from 45% down and from 55% up, and heat does from 112 up" {
  var world = blank()
  cell = cell_at(middle)
  for share in least_gold..=most_gold {
    world.paint(cells_within(middle, 3), Percent(share))
    expect is_hidden(world.oils, Plate(111), cell) == not (45 < share < 55)
    expect is_hidden(world.oils, Plate(112), cell)
  }
}

type Chore = post(Column, Row) | pull(Column, Row) | paint(Percent)

// These places are on both sides of the left and right edges, where posts can even be neighbors.
fn by_the_edge(column: Column, row: Row) -> Vec2 {
  center_of(cell_at(vec2(F32(column / 4) - 3, 50 + F32(row / 4) * 0.866)))
}

test "flaws are hidden just as if there had been no posts, whenever they came and went" (
  chores: List<Chore>,
) {
  var world = blank(), is_for_dots = false
  patch = cells_within(vec2(0, 51), 12) + cells_within(vec2(306, 51), 12)
  for chore in chores {
    match chore {
      :post(column, row) => world.place_post(by_the_edge(column, row))
      :pull(column, row) => world.pull_posts(cells_within(by_the_edge(column, row), 9))
      :paint(share) => {
        world.paint(patch, share)
        is_for_dots = share <= 45 or share >= 55
      }
    }

    for cell in cells_within(vec2(0, 51), 6) + cells_within(vec2(306, 51), 6) {
      expect is_hidden(world.oils, world.plate, cell) == is_for_dots
    }
  }
}

test "a dab of paint hides flaws right up to its rim, and no further" (x: u8, y: u8) {
  var world = blank()
  at = middle + vec2(F32(x), F32(y)) / 256
  world.touch(Dab { tool: :paint, at, paint: 41 })
  for cell in cells_within(at, 20) {
    expect is_hidden(world.oils, world.plate, cell) == is_near(center_of(cell), at, 17)
  }
}

test "a stripe doesn't seem to fork around the ink that's trapped under a post" {
  var world = blank()
  for cell in 0..cell_count {
    is_gold = (center_of(cell).y - middle.y).abs() < 2 and cell != cell_at(middle)
    world.oils.paint(cell, if is_gold { 1110 } else { 940 })
  }

  world.survey()
  expect flaws_near_middle(world) > 0
  world.touch(Dab { tool: :post, at: middle })
  world.survey()
  expect flaws_near_middle(world) == 0
}

fn flaws_near_middle(world: World) -> Int {
  world.marks.all.count(mark => mark.state == :present and is_near(mark.goal, middle, 10))
}

test "flaws are hidden and found again in the very step that the heat crosses melting" {
  var world = World(7)
  for _ in 0..steps_per_survey {
    world.step(111)
    expect flaw_count(world) > 0
    world.step(112)
    expect flaw_count(world) == 0
  }
}

// Any change in any cell's gold would change this.
fn checksum(world: World) -> Int {
  var sum = 0
  for gold in world.oils.gold { sum = (sum * 31 + gold) % 1_000_000_007 }
  sum
}

test "the same seed, heat and strokes always move the oils in the same way" {
  set_time_limit(120s)
  var world = opened_for(2)
  for k, tool in [Tool.comb, :warm, :paint, :post] {
    for x in 0..30 { world.touch(Dab { tool, at: vec2(F32(x), F32(k) * 55) }) }
  }

  world.touch(Dab { tool: :pull, at: vec2(0, 165) })
  for heat in [48, 160, 0] { play_seconds(edit world, 1, heat: Heat(heat)) }
  expect checksum(world) == 316_598_390
}

// A film that was painted all over, melted for four seconds, and has had five to cool.
fn recast(share: Percent) -> World {
  var world = World(7)
  world.paint(cells_within(middle, 400), share)
  play_seconds(edit world, 4, heat: 160)
  play_seconds(edit world, 5)
  world
}

// The percentage of the cells around the middle that are clearly the scarcer oil's.
fn scarcer_cover(world: World, share: Percent) -> Int {
  cells = cells_within(middle, 60)
  sign = if share < 50 { 1 } else { -1 }
  100 * cells.count(cell => sign * (Int(world.oils.gold[cell]) - half_full) > 40) / cells.size
}

test "a film that's painted all over with either end of the slider has dots after it's melted" {
  set_time_limit(120s)
  share = Percent(each(least_gold, most_gold))
  expect scarcer_cover(recast(share), share) >= 15
}

test "every share that can be painted finds a pattern with nothing to grow from" {
  set_time_limit(300s)
  share = Percent(each(least_gold..=most_gold))

  // This film has never had a pattern, and each share gets a seed of its own.
  var world = World { ..blank(), sweeper: Sweeper(u32(share)) }
  world.paint(cells_within(middle, 400), share)
  play_seconds(edit world, 1, heat: 160)
  play_seconds(edit world, 5)
  expect scarcer_cover(world, share) >= 15
}

// A world that no amount of playing could give.
pub fn with_counts(age: Int, canceled_pairs: Int) -> World {
  World { ..blank(), age, marks: marks.with_pairs(canceled_pairs) }
}

// A World's fields from before it had a sketch, under the names that they had then.
pub data OldWorld {
  film: Oils,
  plate: Plate,
  marks: Marks,
  sweeper: Sweeper,
  finder: Finder,
  age: Int,
}

pub fn as_old(world: World) -> OldWorld {
  World { oils, plate, marks, sweeper, finder, age, .. } = world
  OldWorld { film: oils, plate, marks, sweeper, finder, age }
}

// A world with no sketch, whose oils really are as this one's are drawn.
pub fn with_sketch_as_oil(world: World) -> World {
  var real = blank()
  for cell in 0..cell_count { real.oils.paint(cell, world.shown_gold(cell)) }
  real
}
