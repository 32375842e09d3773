import ../figures/bird

test "the bird's square fills its picture, with the beak at the top" {
  pattern = bird.pattern()
  fit = Fit(pattern, spot(428.0, 228.0))
  expect fit.pixel_of(pattern.corners[pattern.corner_named("Beak")].at) == spot(214.0, 14.0)
  expect fit.pixel_of(pattern.corners[pattern.corner_named("Left wing tip")].at)
    == spot(114.0, 114.0)
}

test "every crease can be picked by its middle, and none from off the sheet" {
  pattern = bird.pattern()
  fit = Fit(pattern, spot(300.0, 300.0))
  for crease in 0..pattern.creases.size {
    (from, to) = fit.ends_of(pattern, crease)
    expect fit.crease_at(pattern, from.mix(to, 0.5)) == crease
  }

  expect fit.crease_at(pattern, spot(5.0, 5.0)) is none
    and fit.face_at(pattern, spot(5.0, 5.0)) is none
}
