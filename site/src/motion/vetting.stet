// Vets the work that comes from a link, or from what the browser has saved. Either could be damaged
// or forged, so it's taken only if a folder could have left the figure so.
part of rig

// The roughest handling forces a crease about 8° past its stop. One that's this far past it is
// inside out, or has gone through itself.
const inside_out = 30.0.to_radians()

// Another browser may work out a crease's range a little differently.
const rounding = 1e-9

// This figure with that work, in the shape that came with it. It's none if the work is refused.
pub fn Rig.with_work(self, work: [Treatment], take shape: List<Point>, vigor: F64) -> Rig? {
  require not @is_taped()
  claim if result is some(rig) {
    identical(rig.work(), work) and not is_pierced(@paper.pattern, shape)
  }

  if not (weakest_vigor <= vigor <= 1.0) { return none }
  paper = try @paper.refolded(shape, work.map(treatment => treatment.taped_at()))
  if is_pierced(paper.pattern, paper.points) { return none }
  for crease, treatment in work {
    if not @swing_of(crease).has(paper.angle_of(crease), inside_out) { return none }
    if treatment.pressed_to is some(angle) and not @pressable(crease).has(angle, rounding) {
      return none
    }
  }

  springs = work.map(treatment => Spring {
    stiffness: treatment.stiffness,
    pressed_to: treatment.pressed_to,
    ticks_to_tape: if treatment.tape is :squeezing { most_ticks_to_shut } else { 0 },
  })

  // Only a pull could have kept the figure from its first shape, unless its work does.
  given = Rig { ..self, paper, springs, effort: Effort(vigor: vigor) }
  if given.is_kept_from_home() { given } else { Rig { ..self, springs } }
}
