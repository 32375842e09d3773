// A folded sheet, and the rules that it always keeps. Whatever moves the paper can only propose a
// shape, and `Paper.move_to` decides.
import ./geometry { Point, Triangle, spot }
import ./pattern { Face, Pattern }

// No line in a face is ever longer or shorter than on the flat sheet by more than this fraction.
pub const stretch_limit = 0.01

// A taped crease is never farther than this from the angle at which it was taped. It's just under
// half a degree, in radians.
pub const slip_limit = 0.0087

// There's one point for each of the pattern's corners, and the faces have no positions of their
// own, so two that share an edge can't part. `tapes` has the angle at which each crease is taped.
pub type Paper {
  pub readonly pattern: Frozen<Pattern>,
  pub readonly points: List<Point>,
  pub readonly tapes: List<F64?>,
}
  claim @points.size == @pattern.corners.size and @tapes.size == @pattern.creases.size
  claim every face in @pattern.faces { is_unstretched(@pattern, @points, face) }
  claim every i, tape in @tapes {
    if tape is some(angle) {
      is_within_half_a_degree(@pattern.creases[i].hinge.angle_in(@points), angle)
    }
  }
  claim every method except [remove_tape] { keeps_tapes(old self, self) }

// Every tape that was on is still on, and at the same angle.
pub spec fn keeps_tapes(before: Paper, after: Paper) -> Bool {
  after.tapes.size == before.tapes.size
    and every i, tape in before.tapes { tape is none or identical(after.tapes[i], tape) }
}

// The crease has a tape, at the angle that it stood at if it had none. Nothing else has changed.
pub spec fn adds_tape(before: Paper, after: Paper, crease: Size) -> Bool {
  crease < before.tapes.size
    and changes_only_tape(before, after, crease)
    and if before.tapes[crease] is none and before.angle_of(crease).is_finite() {
      identical(after.tapes[crease], some(before.angle_of(crease)))
    }
}

// The crease has no tape, and nothing else has changed.
pub spec fn removes_tape(before: Paper, after: Paper, crease: Size) -> Bool {
  crease < after.tapes.size
    and changes_only_tape(before, after, crease)
    and after.tapes[crease] is none
}

spec fn changes_only_tape(before: Paper, after: Paper, crease: Size) -> Bool {
  identical(after.points, before.points)
    and after.tapes.size == before.tapes.size
    and every i, tape in before.tapes { i == crease or identical(after.tapes[i], tape) }
}

// The rules have limits of their own, so that a slip in the code's checks can't loosen them too.
spec fn is_unstretched(pattern: Pattern, points: [Point], face: Face) -> Bool {
  strain_across(pattern, points, face) <= 0.01
    and every side in face.sides() { strain(pattern, points, side.from, side.to) <= 0.01 }
}

spec fn is_within_half_a_degree(angle: F64, taped_at: F64) -> Bool {
  -0.0087 <= angle - taped_at <= 0.0087
}

spec fn fits(pattern: Pattern, points: [Point], tapes: [F64?]) -> Bool {
  points.size == pattern.corners.size
    and every face in pattern.faces { is_unstretched(pattern, points, face) }
    and every i, crease in pattern.creases {
      if tapes.get(i) is some(some(angle)) {
        is_within_half_a_degree(crease.hinge.angle_in(points), angle)
      }
    }
}

// It's none if the points aren't a way to fold this pattern.
pub fn Paper.of(take pattern: Pattern, take points: List<Point>) -> Paper? {
  claim (result is not none)
    == (points.size == pattern.corners.size
      and every face in pattern.faces { is_unstretched(pattern, points, face) })

  claim if result is some(paper) {
    identical(paper.points, points) and every tape in paper.tapes { tape is none }
  }

  if not is_folding_of(pattern, points) { return none }
  tapes = List<F64?>.filled(pattern.creases.size, none)
  Paper { pattern: Frozen.of(pattern), points, tapes }
}

// The same sheet in another shape, with other tapes. It's none if that would break a rule.
pub fn Paper.refolded(self, take points: List<Point>, take tapes: List<F64?>) -> Paper? {
  claim (result is not none) == (tapes.size == @tapes.size and fits(@pattern, points, tapes))
  claim if result is some(paper) {
    identical(paper.points, points) and identical(paper.tapes, tapes)
  }

  if tapes.size != @tapes.size or not allows(@pattern, tapes, points) { return none }
  Paper { pattern: @pattern, points, tapes }
}

// The model's faces, in the same order as the pattern's.
pub fn Paper.triangles(self) -> List<Triangle> {
  claim result.size == @pattern.faces.size
  claim every i, face in @pattern.faces {
    identical(result[i], Triangle { a: @points[face.a], b: @points[face.b], c: @points[face.c] })
  }

  @pattern.faces.map(face => Triangle {
    a: @points[face.a],
    b: @points[face.b],
    c: @points[face.c],
  })
}

pub fn Paper.angle_of(self, crease: Size) -> F64 {
  @pattern.creases[crease].hinge.angle_in(@points)
}

// Returns false, and stays as it is, if the new shape would stretch the paper or beat a tape.
pub fn Paper.move_to(edit self, take points: List<Point>) -> Bool {
  claim result
    == (points.size == @pattern.corners.size
      and every face in @pattern.faces { is_unstretched(@pattern, points, face) }
      and every i, tape in @tapes {
        if tape is some(angle) {
          is_within_half_a_degree(@pattern.creases[i].hinge.angle_in(points), angle)
        }
      })

  claim identical(@points, if result { points } else { old @points })
  claim identical(@tapes, old @tapes) and identical(@pattern, old @pattern)

  if not allows(@pattern, @tapes, points) { return false }
  @points = points
  true
}

fn allows(pattern: Pattern, tapes: [F64?], points: [Point]) -> Bool {
  if not is_folding_of(pattern, points) { return false }
  for i, tape in tapes {
    angle = tape else continue
    if not is_held(pattern.creases[i].hinge.angle_in(points), angle) { return false }
  }

  true
}

// Tapes a crease at the angle that it has now. A second tape changes nothing, so that taping again
// and again can't make a crease creep.
pub fn Paper.tape(edit self, crease: Size) {
  require crease < @tapes.size
  claim identical(@points, old @points) and identical(@pattern, old @pattern)
  claim every i, tape in old @tapes {
    if i != crease or tape is not none { identical(@tapes[i], tape) }
  }

  claim if (old @tapes)[crease] is none and @angle_of(crease).is_finite() {
    identical(@tapes[crease], some(@angle_of(crease)))
  }

  angle = @angle_of(crease)
  if @tapes[crease] is none and angle.is_finite() { @tapes[crease] = angle }
}

pub fn Paper.remove_tape(edit self, crease: Size) {
  require crease < @tapes.size
  claim identical(@points, old @points) and identical(@pattern, old @pattern)
  claim @tapes[crease] is none
  claim every i, tape in old @tapes {
    if i != crease { identical(@tapes[i], tape) }
  }

  @tapes[crease] = none
}

// The most that any face is stretched or shrunk in any direction, as a fraction.
pub fn Paper.stretch(self) -> F64 {
  // The gauge never hides a face's stretch, and never runs off its end.
  claim every face in @pattern.faces { strain_across(@pattern, @points, face) <= result }
  claim result <= 0.01

  @pattern.faces.map(face => strain_across(@pattern, @points, face)).max() else 0.0
}

// The farthest that any taped crease is from its angle, in radians.
pub fn Paper.slip(self) -> F64 {
  var worst = 0.0
  for i, tape in @tapes {
    if tape is some(angle) { worst = max(worst, (@angle_of(i) - angle).abs()) }
  }

  worst
}

fn is_folding_of(pattern: Pattern, points: [Point]) -> Bool {
  points.size == pattern.corners.size
    and pattern.faces.all(face => keeps_shape(pattern, points, face))
}

// A strain that isn't a number fails these comparisons too.
fn keeps_shape(pattern: Pattern, points: [Point], face: Face) -> Bool {
  strain(pattern, points, face.a, face.b) <= stretch_limit
    and strain(pattern, points, face.b, face.c) <= stretch_limit
    and strain(pattern, points, face.c, face.a) <= stretch_limit
    and strain_across(pattern, points, face) <= stretch_limit
}

fn strain(pattern: Pattern, points: [Point], from: Size, to: Size) -> F64 {
  ((points[to] - points[from]).length() / pattern.span(from, to) - 1.0).abs()
}

// The strain in whichever direction is worst. A thin face can be far out of shape while its sides
// are all but right. A circle on the flat face becomes an ellipse, and the squares of that
// ellipse's longest and shortest radii are `mean` plus and minus `spread`.
fn strain_across(pattern: Pattern, points: [Point], face: Face) -> F64 {
  x = pattern.fiber_along(face, spot(1.0, 0.0)).line_in(points)
  y = pattern.fiber_along(face, spot(0.0, 1.0)).line_in(points)
  mean = (x.length_squared() + y.length_squared()) / 2.0
  spread = spot(x.length_squared() - mean, x.dot(y)).length()
  max((mean + spread).sqrt() - 1.0, 1.0 - (mean - spread).abs().sqrt())
}

fn is_held(angle: F64, taped_at: F64) -> Bool { (angle - taped_at).abs() <= slip_limit }

// The model never tears: where two faces of the pattern share a corner, their triangles meet, and
// so where they share an edge, they're joined at both of its ends.
pub proof fn never_tears(paper: Paper, one: Size, other: Size, corner: Size) {
  require one < paper.pattern.faces.size and other < paper.pattern.faces.size
  require paper.pattern.faces[one].has(corner) and paper.pattern.faces[other].has(corner)
  claim identical(drawn_at(paper, one, corner), drawn_at(paper, other, corner))
}

spec fn drawn_at(paper: Paper, number: Size, corner: Size) -> Point {
  require number < paper.pattern.faces.size

  (face, triangle) = (paper.pattern.faces[number], paper.triangles()[number])
  if corner == face.a { triangle.a } else if corner == face.b { triangle.b } else { triangle.c }
}
