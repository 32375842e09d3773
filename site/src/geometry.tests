fn degrees_with_right_tip_at(tip: Point) -> F64 {
  fold_angle(origin, point(0.0, 2.0, 0.0), point(-1.0, 0.5, 0.0), tip).to_degrees()
}

test "a fold is 0 when flat, positive toward the front, and negative away from it" {
  expect degrees_with_right_tip_at(point(1.0, 1.0, 0.0)).is_near(0.0, 1e-9)
  expect degrees_with_right_tip_at(point(0.0, 1.0, 3.0)).is_near(90.0, 1e-9)
  expect degrees_with_right_tip_at(point(1.0, 7.0, -1.0)).is_near(-45.0, 1e-9)
  expect degrees_with_right_tip_at(point(-1.0, 1.0, 1.0)).is_near(135.0, 1e-9)
}
