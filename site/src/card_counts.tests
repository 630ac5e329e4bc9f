import shading { vec2 }
import ./flaws { Flaw }

test "only the marks that are present and in view are counted, each as its own kind" {
  in_view: List<Flaw> = [
    Flaw { kind: :fork, at: vec2(10, 90) },
    Flaw { kind: :fork, at: vec2(300, 90) },
    Flaw { kind: :loose_end, at: vec2(150, 90) },
  ]
  cut_off = Flaw { kind: :fork, at: vec2(150, 10) }
  gone = Flaw { kind: :fork, at: vec2(80, 90) }

  var marks = Marks()
  marks.follow(in_view + [cut_off, gone], _ => false)
  marks.follow(in_view + [cut_off], _ => false)

  // Either window shows only a band along the middle of the film.
  lens = Lens(each(3.0, 0.33))
  expect count_in_view(marks, :fork, lens) == 2 and count_in_view(marks, :loose_end, lens) == 1
}

test "a flaw that hops over an edge onto the window's very rim is counted there" {
  (from, to, aspect) = each(
    (vec2(302, 90), vec2(0, 90), 2.0),
    (vec2(3, 90), vec2(305, 90), 2.0),
    (vec2(95, 182), vec2(150, 0), 1.0),
  )
  var marks = Marks()
  for at in [from, to] {
    marks.follow([Flaw { kind: :fork, at }], _ => false)
    expect marks.all.size == 1
    for _ in 0..180 { marks.step() }
    expect count_in_view(marks, :fork, Lens(F32(aspect))) == 1
  }
}
