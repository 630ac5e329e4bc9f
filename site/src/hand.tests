import shading { direction }
import ./cost { half_full, stripe_spacing }
import ./lattice { cell_at, cells_within }
import ./world { gentle_heat }

const middle: Vec2 = vec2(150, 90)

fn drag(edit world: World, tool: Tool, from: Vec2, to: Vec2) {
  var hand = Hand(tool, from)
  hand.move_to(edit world, from, true)
  hand.move_to(edit world, to, true)
}

fn excess_at(world: World, at: Vec2) -> Int { Int(world.film.gold[cell_at(at)]) - half_full }

test "combed stripes follow the stroke, and outlast its grooves" {
  heading = direction(each(0.0, 2.2))
  var world = World(1)
  drag(edit world, :comb, middle - heading * 60, middle + heading * 60)
  for _ in 0..200 { world.step(gentle_heat) }
  expect world.plate.lure(cell_at(middle)) == 0
  for along in -3..=3 {
    for half_stripe in -4..=4 {
      at = middle + vec2(F32(along) * 10, F32(half_stripe) * stripe_spacing / 2).rotate(heading)
      expect (excess_at(world, at) > 0) == (half_stripe % 2 == 0)
    }
  }
}

test "the lamp melts the stripes under it, and they come back" {
  var world = World(1), hand = Hand(:warm, middle)
  hand.move_to(edit world, middle, true)
  for _ in 0..90 {
    hand.rest(edit world)
    world.step(0)
  }

  melted = separation(world)
  for _ in 0..300 { world.step(0) }
  expect world.plate.heat(cell_at(middle)) == 0 and separation(world) > melted * 2
}

fn separation(world: World) -> Int {
  cells_within(middle, 10).sum(cell => (Int(world.film.gold[cell]) - half_full).abs())
}

test "a hand that isn't pressed changes nothing" {
  var world = World(1), hand = Hand(each(Tool.all), middle)
  hand.move_to(edit world, vec2(100, 50), false)
  hand.rest(edit world)
  expect world.film == World(1).film and world.plate == World(1).plate
}

test "paint stays where it's put, and its dots aren't marked as flaws" {
  var world = World(1)
  drag(edit world, :paint, middle, middle + vec2(30, 0))
  for _ in 0..120 { world.step(gentle_heat) }
  expect world.film.mixture(cell_at(middle)) == 839
  expect world.film.mixture(cell_at(middle - vec2(20, 0))) == half_full
  expect world.marks.all.all(mark => (mark.goal - middle).length() > 14)
}

test "a fence of posts holds a gold stripe until it's pulled" {
  var world = World(1)
  drag(edit world, :post, middle, middle + vec2(40, 0))
  posts = world.film.posts()
  for _ in 0..200 { world.step(gentle_heat) }
  expect 8 <= posts.size <= 10 and world.film.posts() == posts
  for post in posts { expect world.film.gold[post + 1] > half_full }
  expect world.marks.all.count(
    mark => posts.any(post => (lattice.center_of(post) - mark.goal).length() < 2)
  ) < 4
  drag(edit world, :pull, middle, middle + vec2(40, 0))
  expect world.film.posts().is_empty()
}
