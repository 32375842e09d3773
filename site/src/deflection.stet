// How far each crease has turned from its resting angle. The page shows that as how hard it works.
import ./motion/rig { Rig }

// A crease that has turned less than this many degrees is idle, and one that has turned this many
// glows as brightly as any can.
const least_turn = 1.0
const brightest_turn = 90.0

// A crease that has turned `degrees` from its resting angle.
pub data Deflection { key crease: Size, degrees: F64, is_opening: Bool }

// A taped crease can't turn, so it's never working.
pub fn deflection_of(rig: Rig, crease: Size) -> Deflection? {
  opening = rig.opening_of(crease).to_degrees()
  if rig.paper.tapes[crease] is not none or opening.abs() < least_turn { return none }
  Deflection { crease, degrees: opening.abs(), is_opening: opening > 0.0 }
}

// From 0 to 1.
pub fn Deflection.brightness(self) -> F64 { min(1.0, @degrees / brightest_turn).pow(0.75) }

// The largest comes first. They go by whole degrees, so that twins don't keep changing places.
pub fn most_deflected(rig: Rig, count: Size) -> List<Deflection> {
  var deflections =
    List<Size>.filled_by(rig.springs.size, i => i).filter_map(crease => deflection_of(rig, crease))
  deflections.sort_by(deflection => -deflection.degrees.round().to_int_clamped(0, 360))
  deflections.truncate(count)
  deflections
}
