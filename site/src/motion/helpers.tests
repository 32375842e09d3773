import ../figure { Figure }
import ../geometry { Point, axes }
import ./rig { Pull, Rig }

pub fn run(edit rig: Rig, steps: Int) {
  for _ in 0..steps { rig.step() }
}

// A pull on the figure's handle, by `amount` times its usual stroke.
pub fn pull_of(figure: Figure, rig: Rig, amount: F64) -> Pull {
  corner = rig.paper.pattern.corner_named(figure.handle)
  Pull { corner, to: rig.home[corner] + figure.stroke() * amount, sight: axes[2] }
}

pub fn tug(edit rig: Rig, figure: Figure, amount: F64) {
  rig.pull_on(pull_of(figure, rig, amount))
  run(edit rig, 50)
}

pub fn place_of(rig: Rig, corner: Str) -> Point {
  rig.paper.points[rig.paper.pattern.corner_named(corner)]
}

pub fn distance(rig: Rig, one: Str, other: Str) -> F64 {
  (place_of(rig, one) - place_of(rig, other)).length()
}

// The farthest that any corner is from where it was first folded to.
pub fn distance_from_home(rig: Rig) -> F64 {
  List.filled_by(rig.home.size, i => (rig.paper.points[i] - rig.home[i]).length()).max() else 0.0
}

// Whether any edge goes through a face. It shares nothing with the code that finds contacts.
pub fn passes_through_itself(rig: Rig) -> Bool {
  (pattern, points) = (rig.paper.pattern, rig.paper.points)
  for face in pattern.faces {
    (a, b, c) = (points[face.a], points[face.b], points[face.c])
    for edge in pattern.edges {
      if face.has(edge.from) or face.has(edge.to) { continue }
      (p, q) = (points[edge.from], points[edge.to])
      if is_above(a, b, c, p) == is_above(a, b, c, q) { continue }
      if is_above(p, q, a, b) == is_above(p, q, b, c)
          and is_above(p, q, b, c) == is_above(p, q, c, a) {
        return true
      }
    }
  }

  false
}

fn is_above(a: Point, b: Point, c: Point, d: Point) -> Bool {
  (b - a).cross(c - a).dot(d - a) > 0.0
}
