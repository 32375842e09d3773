// Which creases are working, and how hard.
import ./motion/rig { Rig }

// A crease that has turned less than this many degrees is idle, and one that has turned this many
// glows as brightly as any can.
const least_turn = 1.0
const brightest_turn = 90.0

// A crease that has turned `degrees` from its resting angle.
pub data Work { key crease: Size, degrees: F64, is_opening: Bool }

// A taped crease can't turn, so it's never working.
pub fn work_of(rig: Rig, crease: Size) -> Work? {
  opening = rig.opening_of(crease).to_degrees()
  if rig.paper.tapes[crease] is not none or opening.abs() < least_turn { return none }
  Work { crease, degrees: opening.abs(), is_opening: opening > 0.0 }
}

// From 0 to 1.
pub fn Work.brightness(self) -> F64 { min(1.0, @degrees / brightest_turn).pow(0.75) }

// The hardest comes first. They go by whole degrees, so that twins don't keep changing places.
pub fn hardest_working(rig: Rig, count: Size) -> List<Work> {
  var working =
    List<Size>.filled_by(rig.springs.size, i => i).filter_map(crease => work_of(rig, crease))
  working.sort_by(work => -work.degrees.round().to_int_clamped(0, 360))
  working.truncate(count)
  working
}
