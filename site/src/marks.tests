import shading { vec2 }
import ./lattice { Cell, Side, cell_at, cells_within, center_of, neighbor, way_between }

fn fork(x: F32) -> Flaw { Flaw { kind: :fork, at: vec2(x, 50) } }

fn loose_end(x: F32) -> Flaw { Flaw { kind: :loose_end, at: vec2(x, 50) } }

fn is_past_200(at: Vec2) -> Bool { at.x > 200 }

// The marks after each of these surveys has been followed for two thirds of a second. The film
// is hidden past 200.
fn after(surveys: List<List<Flaw>>) -> Marks {
  var marks = Marks()
  for survey in surveys {
    marks.follow(survey, is_past_200)
    for _ in 0..40 { marks.step() }
  }

  marks
}

test "a mark glides after a flaw that hops, and takes its new kind" {
  marks = after([[fork(20)], [loose_end(26)]])
  expect marks.all.size == 1 and marks.all[0].kind == :loose_end
  expect 24 < marks.all[0].at.x < 26
}

test "two flaws that vanish together cancel halfway between them" {
  three: List<Flaw> = [fork(20), loose_end(28), fork(32)]
  marks = after([three, three, [fork(32)]])
  expect marks.canceled_pairs == 1 and marks.flashes.map(flash => flash.at) == [vec2(24, 50)]
  expect marks.all.map(mark => mark.state) == [:canceled, :canceled, :present]
  expect (marks.all[0].at - marks.all[1].at).length() < 0.1
}

test "flaws that vanish far apart only fade" {
  marks = after([[fork(20), loose_end(60)], []])
  expect marks.canceled_pairs == 0 and marks.flashes.is_empty()
}

test "a pair that only flickers isn't counted" {
  var marks = Marks()
  marks.follow([fork(20), loose_end(24)], is_past_200)
  marks.step()
  marks.follow([], is_past_200)
  expect marks.canceled_pairs == 0
}

test "nothing is left once the flaws have gone" {
  marks = after([[fork(20), loose_end(24), fork(26)], [], [], []])
  expect marks.all.is_empty() and marks.flashes.is_empty() and marks.canceled_pairs == 1
}

test "the marks that are present are just the latest flaws" (surveys: List<List<(Kind, u8)>>) {
  var marks = Marks()
  for survey in surveys {
    flaws = survey.map(((kind, x)) => Flaw { kind, at: vec2(F32(x), 50) })
    marks.follow(flaws, _ => false)
    for _ in 0..30 { marks.step() }
    marked = marks.all
      .filter(mark => mark.state == :present)
      .map(mark => Flaw { kind: mark.kind, at: mark.goal })
    expect marked.sorted_by(in_order) == flaws.sorted_by(in_order)
  }
}

fn in_order(flaw: Flaw) -> (F32, Int) { (flaw.at.x, Int(flaw.kind)) }

test "two flaws that wobble or hop into hiding don't cancel" {
  marks = after([[fork(195), loose_end(200)], [fork(203), loose_end(each(201, 207))]])
  expect marks.canceled_pairs == 0 and marks.flashes.is_empty()
}

test "a flaw that hops into hiding is no partner for one that has gone" {
  pair: List<Flaw> = [fork(188), loose_end(198)]
  marks = after([pair, pair, [loose_end(204)]])
  expect marks.all.map(mark => mark.state) == [:lost, :hidden] and marks.canceled_pairs == 0
}

test "a pair still cancels beside a hidden flaw that was there before" {
  marks = after([[fork(194), loose_end(198), fork(202)], [fork(202)]])
  expect marks.canceled_pairs == 1
}

test "hidden marks don't cancel once their places show again" {
  pair: List<Flaw> = [fork(20), loose_end(24)]
  var marks = after([pair, pair])
  marks.follow(pair, _ => true)
  marks.follow([], _ => false)
  expect marks.all.map(mark => mark.state) == [:hidden, :hidden] and marks.canceled_pairs == 0
}

// These are few, so that flaws are often close enough to pair up.
type Place = Int where 0 <= it < 40

test "flaws that are still there never cancel, and no mark moves, whatever hides them" (
  places: List<Place>,
  covers: List<(Place, Place)>,
) {
  flaws = Set.of(places).keys().map(x => fork(F32(x)))
  var marks = after([flaws, flaws])
  for (from, to) in covers {
    marks.follow(flaws, at => F32(from) <= at.x <= F32(to))
    for _ in 0..12 { marks.step() }
    expect marks.canceled_pairs == 0 and marks.flashes.is_empty()
    expect marks.all.all(mark => (mark.at - mark.goal).length() < 0.01)
  }
}

test "flaws pair up only within two stripes of each other" {
  for (gap, pairs) in [(14, 1), (16, 0)] {
    expect after([[fork(20), loose_end(F32(20 + gap))], []]).canceled_pairs == pairs
  }
}

test "the mark of a flaw that wobbles into hiding doesn't go to another flaw" {
  marks = after([[fork(199.5)], [fork(199.5)], [fork(200.5), loose_end(194)]])
  expect marks.all.map(mark => (mark.state, mark.at.x)) == [(:hidden, 199.5), (:present, 194)]
}

test "two flaws that only slip over the film's edge don't cancel, hidden there or not" {
  (from, to): (F32, F32) = each((0.0, 305.5), (305.5, 0.0))
  marks = after([flaws_down(from), flaws_down(to)])
  expect marks.canceled_pairs == 0 and marks.flashes.is_empty()
}

fn flaws_down(x: F32) -> List<Flaw> { [fork(x), Flaw { kind: :loose_end, at: vec2(x, 57) }] }

// Going by neighbors crosses the edges as the oil does, without any sums on places.
fn walk(from: Cell, side: Side, steps: Size) -> Cell {
  var cell = from
  for _ in 0..steps { cell = neighbor(cell, side) }
  cell
}

fn fork_in(cell: Cell) -> Flaw { Flaw { kind: :fork, at: center_of(cell) } }

test "flaws that stay put or hop into hiding never cancel, wherever they are on the film" {
  // The middle, each edge and each corner.
  start = cell_at(vec2(each(0.0, 150.0, 305.5), each(0.0, 90.0, 184.0)))
  (steps, goes_into_hiding) = each((1, false), (1, true), (4, true), (8, true))
  for apart in 0..6 {
    cells = [start, walk(start, apart, 5)]
    for first_way in 0..6 {
      for second_way in 0..6 {
        moved = [
          fork_in(walk(cells[0], first_way, steps)),
          fork_in(walk(cells[1], second_way, steps)),
        ]
        var marks = Marks()
        marks.follow(cells.map(fork_in), _ => false)
        for _ in 0..40 { marks.step() }
        marks.follow(moved, at => goes_into_hiding and moved.any(flaw => flaw.at == at))
        expect marks.canceled_pairs == 0
      }
    }
  }
}

fn pair_at(fork_place: Vec2, end_place: Vec2) -> List<Flaw> {
  [Flaw { kind: :fork, at: fork_place }, Flaw { kind: :loose_end, at: end_place }]
}

const by_left_edge = pair_at(vec2(2, 50), vec2(2, 57))
const over_left_edge = pair_at(vec2(302.5, 49), vec2(302.5, 56))

// The marks of these flaws, once they've had time to show fully.
fn shown(flaws: [Flaw]) -> Marks {
  var marks = Marks()
  marks.follow(flaws, _ => false)
  for _ in 0..60 { marks.step() }
  marks
}

test "marks follow two flaws that hop over the left edge, and don't cross the film" {
  var marks = shown(by_left_edge)
  marks.follow(over_left_edge, _ => false)
  for _ in 0..180 {
    expect marks.canceled_pairs == 0 and marks.flashes.is_empty() and marks.all.size == 2
    expect marks.all.all(mark => -0.5 < mark.at.x < 10 or 296.5 < mark.at.x < 306.5)
    marks.step()
  }

  expect marks.all.map(mark => Flaw { kind: mark.kind, at: mark.at }) == over_left_edge
}

test "the marks of two flaws that hop over an edge into hiding fade where they were" {
  var marks = shown(by_left_edge)
  marks.follow(over_left_edge, is_past_200)
  for _ in 0..40 { marks.step() }
  expect marks.all.map(mark => Flaw { kind: mark.kind, at: mark.at }) == by_left_edge
  for _ in 0..20 { marks.step() }
  expect marks.all.is_empty() and marks.canceled_pairs == 0 and marks.flashes.is_empty()
}

test "a pair that meets across an edge counts once, and flashes halfway by the short way" {
  (one, other, halfway) = each(
    (vec2(2, 50), vec2(302.5, 49), vec2(305.5, 49.07)),
    (vec2(150, 2), vec2(95, 182), vec2(95, 184.66)),
  )
  var marks = shown(each(pair_at(one, other), pair_at(other, one)))
  marks.follow([], _ => false)
  expect marks.canceled_pairs == 1 and marks.flashes.size == 1
  expect (marks.flashes[0].at - halfway).length() < 0.01
}

test "flaws that face each other from the top and bottom edges are 55 cells apart, and only fade" {
  var marks = shown(pair_at(vec2(150, 2), vec2(150, 182)))
  marks.follow([], _ => false)
  for _ in 0..60 { marks.step() }
  expect marks.all.is_empty() and marks.canceled_pairs == 0 and marks.flashes.is_empty()
}

// Steps along sides 0 and 1. Two spots may be a wobble, a hop or a pair apart, or more. But none is
// at just such a reach, or as near as another, since rounding would then decide.
const spots = [(0, 0), (-1, 0), (8, -3), (-9, 4), (-6, -5), (6, -7), (-2, -1)]

type Spot = Int where 0 <= it < spots.size
data Survey { found: List<(Kind, Spot)>, hidden: List<Spot>, is_brief: Bool }
type Surveys = List<Survey> where it.size <= 8

fn place_of(spot: Spot, origin: Cell) -> Vec2 { beside(origin, spots[spot].0, spots[spot].1) }

fn beside(origin: Cell, right: Int, down: Int) -> Vec2 {
  cell = walk(origin, if right < 0 { 3 } else { 0 }, right.abs())
  center_of(walk(cell, if down < 0 { 4 } else { 1 }, down.abs()))
}

// The marks after every fourth step, when these surveys are made around a cell.
fn history(surveys: Surveys, origin: Cell) -> List<Marks> {
  var marks = Marks(), seen = List<Marks>()
  for survey in surveys {
    marks.follow(
      survey.found.map(((kind, spot)) => Flaw { kind, at: place_of(spot, origin) }),
      at => survey.hidden.any(spot => place_of(spot, origin) == at),
    )
    for step in 0..(if survey.is_brief { 12 } else { 40 }) {
      marks.step()
      if step % 4 == 0 { seen.push(marks) }
    }
  }

  seen
}

// Whether a place is on the film, and is this far from a cell by the short way.
fn lies(at: Vec2, way: Vec2, origin: Cell) -> Bool {
  not cells_within(at, 0.8).is_empty()
    and (way_between(center_of(origin), at) - way).length() < 0.02
}

test "marks and flashes do just the same at every edge and corner as in the middle" (
  surveys: Surveys,
) {
  set_time_limit(120s)
  middle = cell_at(vec2(150, 90))
  expected = history(surveys, middle)

  // The top corners meet the bottom edge at 251, and the bottom ones meet the top edge at 55.
  for x in [0.0, 55.0, 150.0, 251.0, 305.5] {
    for y in [0.0, 90.0, 183.6] {
      origin = cell_at(vec2(F32(x), F32(y)))
      for k, marks in history(surveys, origin) {
        model = expected[k]
        expect marks.canceled_pairs == model.canceled_pairs
        expect marks.flashes.size == model.flashes.size and marks.all.size == model.all.size
        for n, flash in model.flashes {
          expect lies(marks.flashes[n].at, flash.at - center_of(middle), origin)
        }

        for n, mark in model.all {
          expect Mark { ..marks.all[n], at: mark.at, goal: mark.goal } == mark
          expect lies(marks.all[n].at, mark.at - center_of(middle), origin)
        }
      }
    }
  }
}

test "a reach is as long in every direction, over any edge or corner" {
  origin = cell_at(vec2(each(0.0, 55.0, 150.0, 251.0, 305.5), each(0.0, 90.0, 183.6)))
  reach = each(1.9, 8.9, 14.9)
  for right in -18..=18 {
    for down in -18..=18 {
      found = nearest(1, center_of(origin), F32(reach), _ => beside(origin, right, down))
      expect (found is not none)
        == (F64(right * right + right * down + down * down) < reach * reach)
    }
  }
}

pub fn with_pairs(canceled_pairs: Int) -> Marks { Marks { canceled_pairs } }
