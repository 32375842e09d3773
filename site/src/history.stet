// One figure's steps, for Undo and Redo. Each keeps the whole rig as it was, since a tape can only
// come back along with a shape that fits it.
import extra/undo
import ./motion/rig { Rig }
import ./sides { Sides }

// What a slider sets.
pub type Property = stiffness | resting_angle

// A move of one crease's slider, which may still be going on, and may set its twin too. It isn't
// recorded until it ends, since one that changes nothing is no step, and has to leave Redo alone.
data Slide { sides: Sides, property: Property, before: Frozen<Rig> }

fn Slide.is_step(self, now: Rig) -> Bool {
  @has_set(@sides.crease, now) or (@sides.twin is some(twin) and @has_set(twin, now))
}

// A squeeze that ends meanwhile, on the twin or any other crease, isn't the slider's doing.
fn Slide.has_set(self, crease: Size, now: Rig) -> Bool {
  (first, last) = (@before.treatment_of(crease), now.treatment_of(crease))
  first.stiffness != last.stiffness or first.pressed_to != last.pressed_to
}

// Work is a `link`'s until it's changed, though a squeeze may have ended.
pub type Source = folder | link

// A link's step is `setting_aside` if the work that it replaced is set aside.
pub type Step = plain | setting_aside

// The figure as it was between two steps.
data Version { rig: Frozen<Rig>, source: Source, reached_by: Step }

// `source` and `reached_by` belong to the version after the last recorded step.
pub type History {
  steps: undo.History<Version>,
  source: Source,
  reached_by: Step = :plain,
  slide: Slide? = none,
}
  claim @steps.max_steps == 100

// Whether an Undo, while the figure is as it is `now`, would bring back just this rig.
pub spec fn History.undoes_to(self, now: Rig, wanted: Rig) -> Bool {
  var history = self
  history.undo(now) is some(rig) and identical(rig, Frozen.of(wanted))
}

pub spec fn History.redoes_to(self, now: Rig, wanted: Rig) -> Bool {
  var history = self
  history.redo(now) is some(rig) and identical(rig, Frozen.of(wanted))
}

pub fn History.new(source: Source) -> History {
  History { steps: undo.History.new(max_steps: 100), source }
}

fn History.has_slid(self, now: Rig) -> Bool { @slide is some(slide) and slide.is_step(now) }

pub fn History.can_undo(self, now: Rig) -> Bool { @has_slid(now) or @steps.can_undo() }

pub fn History.can_redo(self, now: Rig) -> Bool { not @has_slid(now) and @steps.can_redo() }

pub fn History.source_of(self, now: Rig) -> Source {
  if @has_slid(now) { :folder } else { @source }
}

// The step that led to the work as it is now, which Undo would take back.
pub fn History.last_step(self, now: Rig) -> Step {
  if @has_slid(now) { :plain } else { @reached_by }
}

// The step that Redo would take, if there is one.
pub fn History.next_step(self, now: Rig) -> Step? {
  var history = copy self
  if history.redo(now) is none { none } else { history.reached_by }
}

// Whatever leaves the work as it was is no step.
pub fn History.note_step(
  edit self,
  before: Rig,
  after: Rig,
  source: Source = :folder,
  step: Step = :plain,
) {
  @end_slide(before)
  if before.work() != after.work() { @record(Frozen.of(before), source, step) }
}

fn History.record(edit self, before: Frozen<Rig>, source: Source, step: Step) {
  @steps.record(@version_of(before))
  (@source, @reached_by) = (source, step)
}

fn History.version_of(self, rig: Frozen<Rig>) -> Version {
  Version { rig, source: @source, reached_by: @reached_by }
}

// Notes that a slider is about to move. Its moves are all one step, until the slide is ended.
pub fn History.note_slide(edit self, sides: Sides, property: Property, now: Rig) {
  if @slide is some(slide) and (slide.sides, slide.property) == (sides, property) { return }
  @end_slide(now)
  @slide = Slide { sides, property, before: Frozen.of(now) }
}

// Whether a slide is going on, and its crease wasn't pressed when it began.
pub fn History.began_unpressed(self) -> Bool {
  @slide is some(slide) and slide.before.springs[slide.sides.crease].pressed_to is none
}

pub fn History.end_slide(edit self, now: Rig) {
  if @slide.take() is some(slide) and slide.is_step(now) { @record(slide.before, :folder, :plain) }
}

// Returns the rig as it was just before the last step, and keeps `now` for Redo.
pub fn History.undo(edit self, now: Rig) -> Frozen<Rig>? {
  @end_slide(now)
  var version = @version_of(Frozen.of(now))
  if not @steps.undo(edit version) { return none }
  (@source, @reached_by) = (version.source, version.reached_by)
  version.rig
}

// Returns the rig as it was just before the last Undo, and keeps `now` for the next.
pub fn History.redo(edit self, now: Rig) -> Frozen<Rig>? {
  @end_slide(now)
  var version = @version_of(Frozen.of(now))
  if not @steps.redo(edit version) { return none }
  (@source, @reached_by) = (version.source, version.reached_by)
  version.rig
}
