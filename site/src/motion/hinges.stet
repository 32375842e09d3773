// How far a hinge can swing, and how its corners turn it.
import math { pi, tau }
import ../geometry { Point }
import ../pattern { Hinge }
import ./equations { Lever }

// A crease that's folded farther than this has a memory, and never turns inside out.
const sharp_fold = 60.0.to_radians()
const flattest_sharp_fold = 12.0.to_radians()

// The angles between which a hinge turns easily. Past them, the paper has to stretch.
pub data Swing { low: F64, high: F64 }

pub fn Swing.has(self, angle: F64, margin: F64) -> Bool { @low - margin <= angle <= @high + margin }

// The swing of a hinge that's folded to `angle`, in a figure whose creases open by up to `travel`.
// Nothing stops a sharp crease from shutting, until its faces touch.
pub fn swing_of(angle: F64, travel: F64) -> Swing {
  if angle.abs() < sharp_fold { return Swing { low: angle - travel, high: angle + travel } }
  flattest = max(angle.abs() - travel, flattest_sharp_fold)
  if angle > 0.0 { Swing { low: flattest, high: pi } } else { Swing { low: -pi, high: -flattest } }
}

// A measured angle jumps by a whole turn as a hinge passes through shut. This undoes the jump.
pub fn continued_from(before: F64, angle: F64) -> F64 {
  angle - tau * ((angle - before) / tau).round()
}

// How the fold angle changes as each of the hinge's four corners moves.
pub fn levers_of(hinge: Hinge, points: [Point]) -> [Lever; 4] {
  line = points[hinge.to] - points[hinge.from]
  (to_left, to_right) =
    (points[hinge.left] - points[hinge.from], points[hinge.right] - points[hinge.from])
  (left_normal, right_normal) = (line.cross(to_left), to_right.cross(line))
  left = left_normal * (line.length() / left_normal.length_squared())
  right = right_normal * (line.length() / right_normal.length_squared())

  // The line's ends take the reaction, each by how near it is to the two tips.
  at_end = (left * to_left.dot(line) + right * to_right.dot(line)) / line.length_squared()
  [
    Lever { corner: hinge.left, direction: left },
    Lever { corner: hinge.right, direction: right },
    Lever { corner: hinge.to, direction: -at_end },
    Lever { corner: hinge.from, direction: at_end - left - right },
  ]
}
