import ../geometry { spot }
import ./polygon { contains }

test "a scrap that floats over a face shades it lower down and to the right" {
  ground = Triangle {
    a: point(0.0, 0.0, 0.0),
    b: point(900.0, 0.0, 0.0),
    c: point(0.0, 900.0, 0.0),
  }

  scrap = Triangle { a: point(0.0, 0.0, 70.0), b: point(9.0, 0.0, 70.0), c: point(0.0, 9.0, 70.0) }
  shadows = shadows_on([ground, scrap])
  expect shadows[1].is_empty() and shadows[0].size == 1
  expect contains(shadows[0][0], spot(54.0, 50.0)) and not contains(shadows[0][0], spot(2.0, 2.0))
}

test "both sides of the paper are lit alike" {
  (a, b, c) = (point(0.0, 0.0, 0.0), point(9.0, 0.0, 0.0), point(0.0, 9.0, 0.0))
  expect exposure_of(Triangle { a, b, c }).is_near(0.7, 0.01)
  expect exposure_of(Triangle { a, b: c, c: b }).is_near(0.7, 0.01)
}
