import shading { direction, saturate }
import ./cost { half_full, stripe_spacing }
import ./lattice { cell_at, cell_count, cells_within, center_of }
import ./world { blank, opening_heat }

const middle: Vec2 = vec2(150, 90)

fn drag(edit world: World, tool: Tool, from: Vec2, to: Vec2) {
  var hand = Hand(tool, from)
  hand.move_to(edit world, from, true)
  hand.move_to(edit world, to, true)
}

fn excess_at(world: World, at: Vec2) -> Int { Int(world.oils.gold[cell_at(at)]) - half_full }

test "combed stripes follow the stroke, and outlast its grooves" {
  heading = direction(each(0.0, 2.2))
  var world = World(1)
  drag(edit world, :comb, middle - heading * 60, middle + heading * 60)
  for _ in 0..200 { world.step(opening_heat) }
  expect world.plate.lure(cell_at(middle)) == 0
  for along in -3..=3 {
    for half_stripe in -4..=4 {
      at = middle + vec2(F32(along) * 10, F32(half_stripe) * stripe_spacing / 2).rotate(heading)
      expect (excess_at(world, at) > 0) == (half_stripe % 2 == 0)
    }
  }
}

test "the lamp melts the stripes under it, and they come back" {
  set_time_limit(120s)
  var world = World(1), hand = Hand(:warm, middle)
  hand.move_to(edit world, middle, true)
  for _ in 0..90 {
    hand.rest(edit world)
    world.step(0)
  }

  melted = separation(world)
  for _ in 0..300 { world.step(0) }
  expect world.plate.heat_at(cell_at(middle)) == 0 and separation(world) > melted * 2
}

fn separation(world: World) -> Int {
  cells_within(middle, 10).sum(cell => (Int(world.oils.gold[cell]) - half_full).abs())
}

test "a hand that isn't pressed changes nothing" {
  var world = World(1), hand = Hand(each(Tool.all), middle)
  hand.move_to(edit world, vec2(100, 50), false)
  hand.rest(edit world)
  expect world.oils == World(1).oils and world.plate == World(1).plate
}

test "paint stays where it's put, and its dots aren't marked as flaws" {
  var world = World(1)
  drag(edit world, :paint, middle, middle + vec2(30, 0))
  for _ in 0..120 { world.step(opening_heat) }
  expect world.oils.mixture(cell_at(middle)) == 839
  expect world.oils.mixture(cell_at(middle - vec2(20, 0))) == half_full
  expect world.marks.all.all(mark => (mark.goal - middle).length() > 14)
}

test "a fence of posts holds a gold stripe until it's pulled" {
  var world = World(1)
  drag(edit world, :post, middle, middle + vec2(40, 0))
  posts = world.oils.posts()
  for _ in 0..200 { world.step(opening_heat) }
  expect 8 <= posts.size <= 10 and world.oils.posts() == posts
  for post in posts { expect world.oils.gold[post + 1] > half_full }
  expect world.marks.all.count(
    mark => posts.any(post => (center_of(post) - mark.goal).length() < 2)
  ) < 4
  drag(edit world, :pull, middle, middle + vec2(40, 0))
  expect world.oils.posts().is_empty()
}

type Across = Int where 0 <= it <= 305
type Down = Int where 0 <= it <= 183
data Place { x: Across, y: Down }

fn Place.on_film(self) -> Vec2 { vec2(F32(@x), F32(@y)) }

fn distance_to_line(at: Vec2, from: Vec2, to: Vec2) -> F32 {
  share = saturate((at - from).dot(to - from) / max((to - from).length_squared(), 0.001))
  (at - from.mix(to, share)).length()
}

test "a fence follows its stroke, from end to end" (start: Place, end: Place) {
  (from, to) = (start.on_film(), end.on_film())
  var world = blank()
  drag(edit world, :post, from, to)
  posts = world.oils.posts().map(post => center_of(post))
  expect posts.all(post => distance_to_line(post, from, to) < 0.7)

  // Posts keep 4.2 apart, and a dab may miss a place by a cell.
  for percent in 0..=100 {
    expect posts.any(post => (post - from.mix(to, F32(percent) / 100)).length() < 5.9)
  }
}

test "a stroke of paint has no gaps, and stays within the brush" (start: Place, end: Place) {
  (from, to) = (start.on_film(), end.on_film())
  var world = blank()
  drag(edit world, :paint, from, to)
  for cell in 0..cell_count {
    distance = distance_to_line(center_of(cell), from, to)
    if distance < 15.9 { expect world.oils.mixture(cell) == 839 }
    if distance > 17.1 { expect world.oils.mixture(cell) == half_full }
  }
}

test "a slow stroke makes the same fence as a quick one" {
  var quick = blank(), slow = blank(), hand = Hand(:post, middle)
  drag(edit quick, :post, middle, middle + vec2(40.25, 0))
  for quarter in 0..=161 {
    hand.move_to(edit slow, middle + vec2(F32(quarter) / 4, 0), true)
  }

  expect slow.oils.posts() == quick.oils.posts() and slow.oils.posts().size == 9
}

test "the comb points along a shaky stroke, and turns with it" {
  var world = blank(), hand = Hand(:comb, middle)
  for k in 0..30 {
    hand.move_to(edit world, middle + vec2(F32(k % 2), F32(k)), true)
    if k > 10 { expect (hand.dab.heading - vec2(0, 1)).length() < 0.15 }
  }

  hand.move_to(edit world, middle + vec2(-40, 29), true)
  expect (hand.dab.heading - vec2(-1, 0)).length() < 0.02
}
