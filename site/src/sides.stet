// The creases that a control acts on: the chosen one and, with Both sides on, its twin.
import ./history { History }
import ./motion/rig { Rig }

pub data Sides { crease: Size, twin: Size? }

// Makes the same change to each.
pub fn Sides.change(self, edit rig: Rig, change: fn(edit Rig, Size)) {
  change(edit rig, @crease)
  if @twin is some(twin) { change(edit rig, twin) }
}

// A button's change is one step.
pub fn Sides.take_step(self, edit rig: Rig, edit history: History, change: fn(edit Rig, Size)) {
  before = copy rig
  @change(edit rig, change)
  history.note_step(before, rig)
}
