import shading { vec2 }

fn fork(x: F32) -> Flaw { Flaw { kind: :fork, at: vec2(x, 50) } }

fn loose_end(x: F32) -> Flaw { Flaw { kind: :loose_end, at: vec2(x, 50) } }

// The marks after each of these surveys has been followed for two thirds of a second.
fn after(surveys: List<List<Flaw>>) -> Marks {
  var marks = Marks()
  for survey in surveys {
    marks.follow(survey)
    for _ in 0..40 { marks.step() }
  }

  marks
}

test "a mark glides after a flaw that hops, and takes its new kind" {
  marks = after([[fork(20)], [loose_end(26)]])
  expect marks.all.size == 1 and marks.all[0].kind == :loose_end
  expect 24 < marks.all[0].at.x < 26
}

test "two flaws that vanish together cancel halfway between them" {
  three: List<Flaw> = [fork(20), loose_end(28), fork(32)]
  marks = after([three, three, [fork(32)]])
  expect marks.canceled_pairs == 1 and marks.ripples.map(ripple => ripple.at) == [vec2(24, 50)]
  expect marks.all.map(mark => mark.state) == [:canceled, :canceled, :present]
  expect (marks.all[0].at - marks.all[1].at).length() < 0.1
}

test "flaws that vanish far apart only fade" {
  marks = after([[fork(20), loose_end(60)], []])
  expect marks.canceled_pairs == 0 and marks.ripples.is_empty()
}

test "a pair that only flickers isn't counted" {
  var marks = Marks()
  marks.follow([fork(20), loose_end(24)])
  marks.step()
  marks.follow([])
  expect marks.canceled_pairs == 0
}

test "nothing is left once the flaws have gone" {
  marks = after([[fork(20), loose_end(24), fork(26)], [], [], []])
  expect marks.all.is_empty() and marks.ripples.is_empty() and marks.canceled_pairs == 1
}

test "the marks that are present are just the latest flaws" (surveys: List<List<(Kind, u8)>>) {
  var marks = Marks()
  for survey in surveys {
    flaws = survey.map(((kind, x)) => Flaw { kind, at: vec2(F32(x), 50) })
    marks.follow(flaws)
    for _ in 0..30 { marks.step() }
    marked = marks.all
      .filter(mark => mark.state == :present)
      .map(mark => Flaw { kind: mark.kind, at: mark.goal })
    expect marked.sorted_by(in_order) == flaws.sorted_by(in_order)
  }
}

fn in_order(flaw: Flaw) -> (F32, Int) { (flaw.at.x, Int(flaw.kind)) }
