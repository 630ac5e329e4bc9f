import shading { direction, vec2 }
import ./cost { half_full, stripe_spacing }
import ./film { Film }
import ./lattice { cell_at, cells_within, neighbor }
import ./studio { Studio }
import ./tools { Tool }
import ./world { World }

const middle: Vec2 = vec2(150, 90)
const level_stroke: [Vec2] = [vec2(90, 90), vec2(210, 90)]
const upright_stroke: [Vec2] = [vec2(150, 30), vec2(150, 150)]

fn drag(edit studio: Studio, tool: Tool, path: [Vec2], paint: Percent = 41) {
  studio.choose(tool, paint)
  for at in path { studio.move_hand(at, true) }
  studio.let_go()
}

fn play(edit studio: Studio, steps: Int) {
  studio.set_paused(false)
  for _ in 0..steps { studio.step() }
  studio.set_paused(true)
}

fn paused_after(steps: Int) -> Studio {
  var studio = Studio(Film { world: World(7) }, true)
  play(edit studio, steps)
  studio
}

// How much more than half of each cell is drawn as gold.
fn shown(studio: Studio) -> List<Int> {
  List.filled_by(cell_count, cell => Int(studio.film.world.shown_gold(cell)) - half_full)
}

// Those of the cells that are well inside the level stroke.
fn in_level_stroke(excess: [Int]) -> List<Int> {
  cells_within(middle, 21).map(cell => excess[cell])
}

// Around the middle, seven gold stripes run this way, with one through it and ink between them.
fn has_stripes_along(studio: Studio, heading: Vec2) -> Bool {
  excess = shown(studio)
  for along in -20..=20 {
    for half_stripe in -6..=6 {
      at = middle + vec2(F32(along), F32(half_stripe) * stripe_spacing / 2).rotate(heading)
      if excess[cell_at(at)] * (if half_stripe % 2 == 0 { 1 } else { -1 }) < 150 { return false }
    }
  }

  true
}

test "a stroke on a paused film shows its stripes, and changes nothing away from its path" {
  heading = direction(each(0.0, 2.2))
  var studio = paused_after(0)
  before = shown(studio)
  expect not has_stripes_along(studio, heading)
  drag(edit studio, :comb, [middle - heading * 60, middle + heading * 60])
  expect has_stripes_along(studio, heading)
  for cell, excess in shown(studio) {
    offset = center_of(cell) - middle
    if offset.dot(heading).abs() > 64 or offset.cross(heading).abs() > 26 {
      expect excess == before[cell]
    }
  }
}

test "where strokes cross, the later one wins" {
  var studio = paused_after(0)
  drag(edit studio, :comb, level_stroke)
  drag(edit studio, :comb, upright_stroke)
  expect has_stripes_along(studio, vec2(0, 1))
  drag(edit studio, :comb, level_stroke)
  expect has_stripes_along(studio, vec2(1, 0))
}

test "a sketch is the same over a melted, warmed, painted or fenced film" {
  set_time_limit(120s)
  var plain = paused_after(0), other = paused_after(0)
  (tool, paint) = each((Tool.warm, 41), (Tool.paint, 39), (Tool.paint, 61), (Tool.post, 41))
  drag(edit other, tool, upright_stroke, paint: Percent(paint))
  other.set_heat(160, Clock.monotonic())
  play(edit other, 30)
  drag(edit plain, :comb, level_stroke)
  drag(edit other, :comb, level_stroke)
  expect in_level_stroke(shown(other)) == in_level_stroke(shown(plain))
}

test "paint shows over a sketch, whose stripes stay, and the comb evens them out again" {
  (under, over, added) = each((61, 39, -226), (39, 61, 225), (39, 50, 0))
  var studio = paused_after(0)
  drag(edit studio, :paint, level_stroke, paint: Percent(under))
  drag(edit studio, :comb, level_stroke)
  combed = shown(studio)
  drag(edit studio, :paint, level_stroke, paint: Percent(over))
  painted = shown(studio)
  expect cells_within(middle, 16).all(cell => painted[cell] - combed[cell] == added)
  expect has_stripes_along(studio, vec2(1, 0))
  drag(edit studio, :comb, level_stroke)
  expect in_level_stroke(shown(studio)) == in_level_stroke(combed)
}

test "a still comb, the lamp, and posts that come and go all draw no stripes" {
  var studio = paused_after(0)
  drag(edit studio, :post, upright_stroke)
  play(edit studio, 30)

  // There's now a sketch, though it's somewhere else.
  drag(edit studio, :comb, [vec2(20, 20), vec2(40, 20)])
  before = shown(studio)
  drag(edit studio, :comb, [middle, middle])
  drag(edit studio, :pull, upright_stroke)
  drag(edit studio, :post, level_stroke)
  drag(edit studio, :warm, level_stroke)
  expect shown(studio) == before
}

test "a stroke plays on the same whether it was sketched or not, and its sketch never comes back" {
  var paused = paused_after(0), playing = paused_after(0)
  playing.set_paused(false)
  drag(edit playing, :comb, level_stroke)
  drag(edit paused, :comb, level_stroke)
  expect playing.film.world.sketch.is_blank() and not paused.film.world.sketch.is_blank()
  play(edit paused, 1)
  play(edit playing, 1)
  expect paused.film == playing.film
}

// The root of the mean square.
fn boldness(excess: [Int]) -> F64 { F64(excess.sum(drops => drops * drops) / excess.size).sqrt() }

// The most that any cell differs from a neighbor.
fn steepest_step(excess: [Int]) -> Int {
  var steepest = 0
  for cell in 0..cell_count {
    for side in 0..3 {
      steepest = max(steepest, (excess[cell] - excess[neighbor(cell, side)]).abs())
    }
  }

  steepest
}

test "sketched stripes are as bold as the film's own, and join them with no hard edge" {
  set_time_limit(120s)
  var studio = paused_after(120)
  own = shown(studio)
  drag(edit studio, :comb, level_stroke)
  expect 0.95 < boldness(in_level_stroke(shown(studio))) / boldness(own) < 1.15
  expect steepest_step(shown(studio)) < steepest_step(own) * 5 / 4

  // Between two strokes, the join is the grooves' own. A clean cut would be twice as steep.
  drag(edit studio, :comb, arc(40))
  expect steepest_step(shown(studio)) < steepest_step(own) * 3 / 2
}

// Three quarters of a circle around the middle.
fn arc(radius: F32) -> List<Vec2> {
  List.filled_by(48, k => middle + direction(F32(k) / 10) * radius)
}

// Of each thousand cells that the sketch clearly gives to one oil, how many go to the other.
fn misses_after_a_second(edit studio: Studio) -> Int {
  (sketch, sketched) = (studio.film.world.sketch, shown(studio))
  play(edit studio, 60)
  played = shown(studio)

  // A post's pin hides the cells beside it.
  pinned =
    Set.of(studio.film.world.oils.posts().flat_map(post => cells_within(center_of(post), 1.5)))
  cells = cells_within(middle, 400)
    .filter(cell => sketch.trace(cell).cover == full_cover and sketched[cell].abs() > 240)
    .filter(cell => not pinned.has(cell))
  (1000 * cells.count(cell => sketched[cell] * played[cell] <= 0)).ceil_div(cells.size)
}

test "the stripes that a straight stroke shows are there a second after Play, whatever it crosses" {
  set_time_limit(300s)
  var studio = paused_after(0)

  // The comb's first stroke leaves ink just where its second will show gold.
  tool = each(Tool.comb, :warm, :post, :pull)
  drag(edit studio, tool, level_stroke.map(at => at + vec2(0, stripe_spacing / 2)))
  play(edit studio, 60)
  drag(edit studio, :comb, level_stroke)
  expect misses_after_a_second(edit studio) == 0
}

// The oils round off the corners where a stroke runs into itself or into another.
test "stripes that curve, turn or cross are there a second after Play, but for a few cells" {
  set_time_limit(300s)
  var studio = paused_after(60)
  zigzag: List<Vec2> = [vec2(80, 40), vec2(150, 60), vec2(80, 80), vec2(150, 100)]
  strokes: List<List<Vec2>> = each([arc(60)], [arc(15)], [zigzag], [level_stroke, upright_stroke])
  for path in strokes { drag(edit studio, :comb, path) }
  expect misses_after_a_second(edit studio) <= 5
}
