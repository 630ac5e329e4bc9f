import shading { direction, saturate, vec2 }

const middle: Vec2 = vec2(100, 80)

// Gold stripes of the usual width, which reach out from the middle by each of these arms.
fn star(arms: [Vec2]) -> List<Drops> {
  List.filled_by(cell_count, cell => {
    at = center_of(cell) - middle
    var distance: F32 = 4
    for arm in arms {
      distance = min(distance, (at - arm * saturate(at.dot(arm) / arm.length_squared())).length())
    }

    Drops((1550 - distance * 260).to_int_clamped())
  })
}

fn flaws_of(arms: [Vec2]) -> List<Flaw> {
  var finder = Finder()
  finder.find(star(arms))
}

fn has_near(flaws: [Flaw], kind: Kind, at: Vec2) -> Bool {
  flaws.any(flaw => flaw.kind == kind and (flaw.at - at).length() < 2.5)
}

test "a stripe has two loose ends, at any angle" {
  arm = direction(F32(each(0..12)) * 0.27) * 20
  flaws = flaws_of([arm])
  expect flaws.size == 2
  expect has_near(flaws, :loose_end, middle) and has_near(flaws, :loose_end, middle + arm)
}

test "three stripes that meet have one fork, at any angle" {
  angle = F32(each(0..12)) * 0.17
  flaws = flaws_of([direction(angle) * 20, direction(angle + 2) * 20, direction(angle + 4) * 20])
  expect flaws.count(flaw => flaw.kind == :loose_end) == 3 and flaws.size == 4
  expect has_near(flaws, :fork, middle)
}

test "a bump on a stripe isn't a fork" {
  expect flaws_of([vec2(20, 0), vec2(-20, 0), vec2(0, 2.5)]).size == 2
}

test "a dot isn't a flaw, and nor is a film of one oil" {
  expect flaws_of([vec2(1.5, 0.5)]).is_empty() and flaws_of([]).is_empty()
  var finder = Finder()
  expect finder.find(List.filled(cell_count, Drops(2000))).is_empty()
}

test "a stripe is remembered until it has clearly gone" {
  var finder = Finder()
  _ = finder.find(star([vec2(20, 0)]))
  expect not finder.find(List.filled(cell_count, Drops(half_full - 30))).is_empty()
  expect finder.find(List.filled(cell_count, Drops(half_full - 50))).is_empty()
}
