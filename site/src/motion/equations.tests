import ../geometry { origin }

fn is_at(found: Point, x: F64, y: F64, z: F64) -> Bool { (found - point(x, y, z)).length() < 1e-9 }

test "two tethers meet nearer the stiffer one" {
  var equations = Equations(1)
  equations.add_tether(1.0, 0, point(4.0, 0.0, 8.0))
  equations.add_tether(3.0, 0, point(0.0, 4.0, 0.0))
  expect is_at(equations.solve()[0], 1.0, 3.0, 2.0)
}

test "a spring between two corners moves both, along its own direction" {
  direction = point(0.6, 0.0, 0.8)
  var equations = Equations(2)
  for corner in 0..2 { equations.add_tether(1.0, corner, origin) }
  equations.add_spring(2.0, 5.0, [
    Lever { corner: 1, direction },
    Lever { corner: 0, direction: -direction },
  ])

  // Each end moves by 2, which leaves an error of 1, and so a force of 2.
  moves = equations.solve()
  expect is_at(moves[0], 1.2, 0.0, 1.6) and is_at(moves[1], -1.2, 0.0, -1.6)
}

test "a link drags one corner after another" {
  var equations = Equations(2)
  equations.add_tether(1.0, 0, point(0.0, 3.0, 0.0))
  equations.add_tether(1.0, 1, origin)
  equations.add_link(1.0, 1, 0)
  moves = equations.solve()
  expect is_at(moves[0], 0.0, 2.0, 0.0) and is_at(moves[1], 0.0, 1.0, 0.0)
}
