test "a window of any shape is filled by the middle of the film, unstretched" {
  aspect: F32 = each(0.3, 0.6, 1.0, 1.6, 3.5)
  lens = Lens(aspect)
  (corner, far_corner) = (lens.on_film(vec2(0, 0)), lens.on_film(vec2(1, 1)))
  expect min(corner.x, corner.y).abs() < 0.001
  expect (corner + far_corner - lattice.size).length() < 0.001
  expect (lens.camera.size.x / lens.camera.size.y - aspect).abs() < 0.001
}

test "a tall window shows as much of the film as a wide one" {
  expect (Lens(0.5).on_film(vec2(0.2, 0.9)) - Lens(2).on_film(vec2(0.9, 0.2))).length() < 0.001
}

test "what's cut off isn't shown" {
  lens = Lens(each(0.4, 2.5))
  expect lens.shows(lens.on_film(vec2(0.01, 0.99)))
  expect not lens.shows(lens.on_film(each(vec2(-0.01, 0.5), vec2(0.5, 1.01))))
}
