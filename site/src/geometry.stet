// Points on the flat sheet and in space, and the angle of a fold.
import vectors

// A position or a direction in a plane: on the flat sheet, or on the screen.
pub type Spot = vectors.Vec2<F64>

// A position or a direction in space, where y is up.
pub type Point = vectors.Vec3<F64>

pub fn spot(x: F64, y: F64) -> Spot { vectors.vec2(x, y) }
pub fn point(x: F64, y: F64, z: F64) -> Point { vectors.vec3(x, y, z) }

pub const origin = point(0.0, 0.0, 0.0)
pub const axes = [point(1.0, 0.0, 0.0), point(0.0, 1.0, 0.0), point(0.0, 0.0, 1.0)]

// Three corners in space, counterclockwise as seen from the front of the paper.
pub data Triangle { a: Point, b: Point, c: Point }

// The direction that the front of the paper faces.
pub fn Triangle.normal(self) -> Point { (@b - @a).cross(@c - @a).normalize_or_zero() }

// How far two triangles are folded about the line that they share, in radians. It's 0 when they lie
// flat, positive for a valley and negative for a mountain, and nears a half turn as they shut.
pub fn fold_angle(from: Point, to: Point, left: Point, right: Point) -> F64 {
  line = to - from
  left_normal = line.cross(left - from)
  right_normal = (right - from).cross(line)
  (right_normal.cross(left_normal).dot(line) / line.length()).atan2(left_normal.dot(right_normal))
}

pub fn middle_of(points: [Point]) -> Point {
  var total = origin
  for each_point in points { total += each_point }
  total / F64(points.size)
}
