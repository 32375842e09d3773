import ../figure { Figure }

test "a corner touches a face only when it's over it" {
  face = Face { a: 0, b: 1, c: 2 }
  var points = [origin, point(2.0, 0.0, 0.0), point(0.0, 2.0, 0.0), point(0.5, 1.0, -0.25)]
  contact = over_face(3, face, points) else panic("it's over the face")
  expect contact.gap.is_near(0.25, 1e-9)

  points[3].z = 0.5
  expect contact.gap_in(points).is_near(-0.5, 1e-9)
  points[3].x = 1.5
  expect over_face(3, face, points) is none
}

fn gap_from_unit_edge(from: Point, to: Point) -> F64 {
  points = [origin, point(1.0, 0.0, 0.0), from, to]
  between_edges(Edge { from: 0, to: 1 }, Edge { from: 2, to: 3 }, points)?.gap else 0.0
}

test "two edges are as far apart as their closest points" {
  expect gap_from_unit_edge(point(0.3, -1.0, 0.5), point(0.6, 2.0, 0.5)).is_near(0.5, 1e-9)
  expect gap_from_unit_edge(point(4.0, 4.0, 0.0), point(4.0, 9.0, 0.0)).is_near(5.0, 1e-9)
  expect gap_from_unit_edge(point(0.5, 0.2, 0.0), point(3.0, 0.2, 0.0)).is_near(0.2, 1e-9)
}

test "no layers touch in a figure as it's first folded" (figure: Figure) {
  paper = figure.folded()
  expect contacts_within(thickness, paper.pattern, paper.points).is_empty()
}
