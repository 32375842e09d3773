import ./geometry { spot }
import ./pattern { Pattern }

fn area_of(pattern: Pattern) -> F64 {
  pattern.faces.sum(face => {
    (a, b, c) = (pattern.corners[face.a].at, pattern.corners[face.b].at, pattern.corners[face.c].at)
    (b - a).cross(c - a) / 2.0
  })
}

test "each figure folds to the angles in its pattern, without stretching" (figure: Figure) {
  paper = figure.folded()
  expect paper.stretch() < 0.001
  for i, crease in paper.pattern.creases { expect paper.angle_of(i).is_near(crease.angle, 0.002) }
  for flex in paper.pattern.flexes { expect flex.angle_in(paper.points).is_near(0.0, 0.002) }
}

test "each pattern is one sheet, with no holes or slits" (figure: Figure) {
  pattern = figure.folded().pattern
  expect pattern.corners.size - pattern.edges.size + pattern.faces.size == 1

  border = pattern.edges.size - pattern.creases.size - pattern.flexes.size
  expect border == match figure {
    :bird => 2 * 7
    :beak => 2 * 3
    :pleats => 2 * (6 + 5)
  }
}

test "the faces cover their sheets exactly" {
  // These are a square with diagonals of 2, a kite, and 30 parallelograms.
  expect area_of(bird.pattern()).is_near(2.0, 1e-4)
  expect area_of(beak.pattern()).is_near(1.5 * 2.32 / 2.0, 1e-4)
  expect area_of(pleats.pattern()).is_near(30.0 * 0.3 * 0.36 * 0.88295, 1e-4)
}

test "no two corners or creases have the same name" (figure: Figure) {
  pattern = figure.folded().pattern
  expect Set.of(pattern.corners.map(corner => corner.name)).size == pattern.corners.size
  expect Set.of(pattern.creases.map(crease => crease.name)).size == pattern.creases.size
}

test "a crease's twin is its mirror image, with Left and Right swapped in its name" {
  (figure, pairs) = each((Figure.bird, 18), (Figure.beak, 5), (Figure.pleats, 0))
  pattern = figure.folded().pattern
  expect pattern.creases.count(crease => crease.twin is not none) == 2 * pairs
  for crease in pattern.creases {
    (side, rest) = crease.name.cut(' ')
    expect (crease.twin is not none) == (side is "Left" | "Right")
    twin = pattern.creases[crease.twin else continue]
    expect twin.name == "{if side == "Left" { "Right" } else { "Left" }} {rest else ""}"
    expect twin.angle == crease.angle
    for (end, image) in [(crease.hinge.from, twin.hinge.from), (crease.hinge.to, twin.hinge.to)] {
      expect pattern.corners[image].at == pattern.corners[end].at * spot(-1.0, 1.0)
    }
  }
}

test "the bird stands with its wings up and its tail to the right" {
  paper = Figure.bird.folded()
  back = paper.points[paper.pattern.corner_named("Back")]
  expect paper.points[paper.pattern.corner_named("Left wing tip")].y > back.y + 0.3
  expect paper.points[paper.pattern.corner_named("Tail")].x > back.x + 0.5
}
