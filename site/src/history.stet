// One figure's steps, for Undo and Redo. Each keeps the whole rig as it was, since a tape can only
// come back along with a shape that fits it.
import extra/undo
import ./motion/rig { Rig }

pub type History { steps: undo.History<Frozen<Rig>> }

pub fn History.new() -> History { History { steps: undo.History.new(max_steps: 100) } }

pub fn History.can_undo(self) -> Bool { @steps.can_undo() }

pub fn History.can_redo(self) -> Bool { @steps.can_redo() }

// Whatever leaves the work as it was is no step.
pub fn History.note_step(edit self, before: Rig, after: Rig) {
  if before.work() != after.work() { @steps.record(Frozen.of(before)) }
}

// Returns the rig as it was just before the last step, and keeps `now` for Redo.
pub fn History.undo(edit self, now: Rig) -> Frozen<Rig>? {
  var rig = Frozen.of(now)
  if @steps.undo(edit rig) { rig } else { none }
}

// Returns the rig as it was just before the last Undo, and keeps `now` for the next.
pub fn History.redo(edit self, now: Rig) -> Frozen<Rig>? {
  var rig = Frozen.of(now)
  if @steps.redo(edit rig) { rig } else { none }
}
