import ../figure { Figure }
import ../geometry { Point, axes }
import ./rig { Pull, Rig }

pub fn run(edit rig: Rig, ticks: Int) {
  for _ in 0..ticks { rig.tick() }
}

// A pull on the figure's handle, by `amount` times its usual stroke.
pub fn pull_of(figure: Figure, rig: Rig, amount: F64) -> Pull {
  corner = rig.paper.pattern.corner_named(figure.handle)
  Pull { corner, to: rig.home[corner] + figure.stroke() * amount, sight: axes[2] }
}

pub fn tug(edit rig: Rig, figure: Figure, amount: F64) {
  rig.pull_on(pull_of(figure, rig, amount))
  run(edit rig, 50)
}

pub fn place_of(rig: Rig, corner: Str) -> Point {
  rig.paper.points[rig.paper.pattern.corner_named(corner)]
}

pub fn distance(rig: Rig, one: Str, other: Str) -> F64 {
  (place_of(rig, one) - place_of(rig, other)).length()
}

// The farthest that any corner is from where it was first folded to.
pub fn distance_from_home(rig: Rig) -> F64 {
  List.filled_by(rig.home.size, i => (rig.paper.points[i] - rig.home[i]).length()).max() else 0.0
}

// Whether any edge goes through a face. It shares nothing with the code that finds contacts.
pub fn passes_through_itself(rig: Rig) -> Bool {
  (pattern, points) = (rig.paper.pattern, rig.paper.points)
  for face in pattern.faces {
    (a, b, c) = (points[face.a], points[face.b], points[face.c])
    for edge in pattern.edges {
      if face.has(edge.from) or face.has(edge.to) { continue }
      (p, q) = (points[edge.from], points[edge.to])
      if is_above(a, b, c, p) == is_above(a, b, c, q) { continue }
      if is_above(p, q, a, b) == is_above(p, q, b, c)
          and is_above(p, q, b, c) == is_above(p, q, c, a) {
        return true
      }
    }
  }

  false
}

fn is_above(a: Point, b: Point, c: Point, d: Point) -> Bool {
  (b - a).cross(c - a).dot(d - a) > 0.0
}

// The most that any line is stretched or shrunk, of many that are ruled from each corner of a
// face to its far side. It shares nothing with the code that measures stretch.
pub fn measured_stretch(rig: Rig) -> F64 {
  (corners, points) = (rig.paper.pattern.corners, rig.paper.points)
  var worst = 0.0
  for face in rig.paper.pattern.faces {
    for (tip, from, to) in [
      (face.a, face.b, face.c),
      (face.b, face.c, face.a),
      (face.c, face.a, face.b),
    ] {
      for mark in 0..24 {
        share = F64(mark) / 24.0
        flat = corners[from].at.mix(corners[to].at, share) - corners[tip].at
        folded = points[from].mix(points[to], share) - points[tip]
        worst = max(worst, (folded.length() / flat.length() - 1.0).abs())
      }
    }
  }

  worst
}

// Measures the drawn triangles afresh, without the functions that the proofs share with the code.
pub fn expect_rules_to_hold(rig: Rig) {
  (pattern, triangles) = (rig.paper.pattern, rig.paper.triangles())
  for i, face in pattern.faces {
    flat = [face.a, face.b, face.c].map(corner => pattern.corners[corner].at)
    folded = [triangles[i].a, triangles[i].b, triangles[i].c]
    for (from, to) in [(0, 1), (1, 2), (2, 0)] {
      expect 0.99 <= (folded[to] - folded[from]).length() / (flat[to] - flat[from]).length() <= 1.01
    }
  }

  expect measured_stretch(rig) <= 0.01
  for i, crease in pattern.creases {
    taped_at = rig.paper.tapes[i] else continue
    normals = [crease.hinge.left, crease.hinge.right].map(tip => {
      number = pattern.faces.find_where(
        face => face.has(tip) and face.has(crease.hinge.from) and face.has(crease.hinge.to)
      )
      triangles[number else panic("a crease has a face on each side")].normal()
    })

    expect normals[0].dot(normals[1])
      .clamp(-1.0, 1.0)
      .acos()
      .to_degrees()
      .is_near(taped_at.abs().to_degrees(), 0.5)
  }
}
