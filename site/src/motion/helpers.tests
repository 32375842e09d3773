import ../figure { Figure }
import ../geometry { Point }
import ./rig { Rig }

pub fn run(edit rig: Rig, steps: Int) {
  for _ in 0..steps { rig.step() }
}

pub fn tug(edit rig: Rig, figure: Figure, amount: F64) {
  rig.pull_on(figure.tug(rig, amount))
  run(edit rig, 50)
}

pub fn place_of(rig: Rig, corner: Str) -> Point {
  rig.paper.points[rig.paper.pattern.corner_named(corner)]
}

pub fn distance(rig: Rig, one: Str, other: Str) -> F64 {
  (place_of(rig, one) - place_of(rig, other)).length()
}

// The farthest that any corner is from where it was first folded to.
pub fn distance_from_home(rig: Rig) -> F64 {
  List.filled_by(rig.home.size, i => (rig.paper.points[i] - rig.home[i]).length()).max() else 0.0
}
