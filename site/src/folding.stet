// Folds a flat pattern into its shape in space.
import ./geometry { Point, Triangle, middle_of, point }
import ./pattern { Hinge, Pattern }

// How a folded figure stands, by the names of its corners. `across` runs from left to right, and
// `upward` leans neither forward nor back.
pub data Stance { across: (Text, Text), upward: (Text, Text) }

// Lays the first face flat, and walks out from it over the hinges, turning each by its angle. The
// angles round each corner have to agree, or `Paper.of` will refuse the result.
pub fn fold(pattern: Pattern, stance: Stance) -> List<Point> {
  var placed = List<Point?>.filled(pattern.corners.size, none)
  first = pattern.faces[0]
  for corner in [first.a, first.b, first.c] {
    placed[corner] = Point.of(pattern.corners[corner].at, 0.0)
  }

  hinges = pattern.creases.map(crease => (crease.hinge, crease.angle))
    + pattern.flexes.map(hinge => (hinge, 0.0))
  for _ in pattern.corners {
    for (hinge, angle) in hinges {
      for way in [hinge, from_other_side(hinge)] {
        if placed[way.right] is none { placed[way.right] = beyond(pattern, placed, way, angle) }
      }
    }
  }

  stand(pattern, placed.map(at => at else panic("the sheet is in pieces")), stance)
}

fn from_other_side(hinge: Hinge) -> Hinge {
  Hinge { from: hinge.to, to: hinge.from, left: hinge.right, right: hinge.left }
}

// Where the hinge's right corner goes, once the face on its left has been placed.
fn beyond(pattern: Pattern, placed: [Point?], hinge: Hinge, angle: F64) -> Point? {
  face = Triangle { a: try placed[hinge.from], b: try placed[hinge.to], c: try placed[hinge.left] }
  along = (face.b - face.a).normalize_or_zero()
  outward = along.cross(face.normal()) * angle.cos() + face.normal() * angle.sin()

  start = pattern.corners[hinge.from].at
  line = (pattern.corners[hinge.to].at - start).normalize_or_zero()
  offset = pattern.corners[hinge.right].at - start
  face.a + along * offset.dot(line) + outward * offset.cross(line)
}

// Turns the figure upright, with its middle at the origin.
fn stand(pattern: Pattern, points: [Point], stance: Stance) -> List<Point> {
  x = direction(pattern, points, stance.across)
  z = x.cross(direction(pattern, points, stance.upward)).normalize_or_zero()
  y = z.cross(x)
  middle = middle_of(points)
  points.map(at => point(x.dot(at - middle), y.dot(at - middle), z.dot(at - middle)))
}

fn direction(pattern: Pattern, points: [Point], ends: (Text, Text)) -> Point {
  (points[pattern.corner_named(ends.1)] - points[pattern.corner_named(ends.0)]).normalize_or_zero()
}
