import ../geometry { axes, point }

test "the levers say how the angle really changes" {
  hinge = Hinge { from: 0, to: 1, left: 2, right: 3 }
  points = [point(0.1, 0.0, 0.2), point(0.3, 1.5, 0.0), point(-1.0, 0.4, 0.3), point(0.5, 1.9, 0.8)]
  for lever in levers_of(hinge, points) {
    for axis in axes {
      var nudged = copy points
      nudged[lever.corner] += axis * 1e-6
      change = (hinge.angle_in(nudged) - hinge.angle_in(points)) / 1e-6
      expect change.is_near(lever.direction.dot(axis), 1e-4)
    }
  }
}

test "a sharp crease stays on its own side of flat, and a shallow one doesn't" {
  expect swing_of(3.0, 1.0) == Swing { low: 2.0, high: pi }
  expect swing_of(-2.0, 3.0) == Swing { low: -pi, high: (-12.0).to_radians() }
  expect swing_of(-0.5, 1.0) == Swing { low: -1.5, high: 0.5 }
}

test "an angle goes on past shut" {
  expect continued_from(3.1, -3.1).is_near(tau - 3.1, 1e-9)
  expect continued_from(0.1, -0.1) == -0.1
}
