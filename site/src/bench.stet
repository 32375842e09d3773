// One figure as it's set up on the page, and what's being done to it.
import ./figure { Figure }
import ./geometry { Spot, origin, point, spot }
import ./history { History, Source, Step }
import ./keepsake { Keepsake }
import ./motion/rig { Pull, Rig, has_same_work }
import ./motion/spring { Spring, Stiffness }
import ./motion/treatment { Treatment }
import ./paper { keeps_tapes }
import ./picking { Marks, corner_for_pin, corner_to_take }
import ./picture/camera { Camera, Lens }
import ./picture/print { Pieces }
import ./reason { Verdict, is_honest }
import ./sides { Sides }
import ./tugging { Tugging }

const notch = 0.04
const most_notches_ahead = 3.0

// A drag's `offset` runs from the pointer to the corner, so that the corner doesn't jump to it. A
// `parked` hand keeps its pull with no pointer.
pub type Hand =
  | free
  | dragging(pointer: Int, offset: Spot)
  | parked
  | carrying_pin(pointer: Int, at: Spot)
  | tugging(Tugging)

// The corner that a press would take, and the way to it from the pointer.
pub data Aim { corner: Size, offset: Spot }

// `handle` is the corner that the hand has, or last had. `chosen` is the crease that the controls
// act on.
pub type Bench {
  pub readonly figure: Figure,
  pub readonly rig: Rig,
  pub camera: Camera,
  pub readonly print: Frozen<Pieces>,
  pub readonly handle: Size,
  pub chosen: Size,
  pub readonly hand: Hand = :free,
  pub readonly verdict: Verdict = Verdict(),
  pub pointed_face: Size? = none,
  pub readonly history: History = History(:folder),
}
  // Other files can only change the rig by these methods, and just these lose a tape.
  claim every method except [remove_tape, start_over, open, undo, redo] {
    keeps_tapes(old @rig.paper, @rig.paper)
  }

  // A button or a link that changes the work is a step, which clears Redo, and which one Undo takes
  // back. One that leaves the work as it was is no step.
  claim every method except [stiffen, press, slide_angle_to, undo, redo, tick] {
    if @rig.work() == (old @rig).work() {
      @history.can_undo(@rig) == (old @history).can_undo(old @rig)
        and @history.can_redo(@rig) == (old @history).can_redo(old @rig)
    } else {
      // Work with an angle that isn't a number is unequal even to itself.
      identical(@rig.work(), (old @rig).work())
        or (@history.undoes_to(@rig, old @rig) and not @history.can_redo(@rig))
    }
  }

  // Moving the pin or pulling a corner changes no work. These are all the methods that can.
  claim every method except [
    stiffen,
    press,
    slide_angle_to,
    relax,
    tape_shut,
    tape,
    remove_tape,
    start_over,
    open,
    undo,
    redo,
    tick,
  ] { identical(@rig.work(), (old @rig).work()) }

  // However a tape comes off, Undo or Redo can put it straight back.
  claim every method {
    every i, tape in old @rig.paper.tapes {
      tape is none
        or @rig.paper.tapes.get(i) == some(tape)
        or @history.undoes_to(@rig, old @rig)
        or @history.redoes_to(@rig, old @rig)
    }
  }

  // Any change that isn't a move of the hand wakes a figure that has come to rest.
  claim every method except [grab, drag, drop, nudge, tick] {
    identical(@rig, old @rig) or @rig.settling.is_fresh()
  }

  // No pull outlasts the hand that made it.
  claim if @hand is :free | :carrying_pin(..) { @rig.pull is none }

pub fn Bench.new(figure: Figure) -> Bench {
  rig = figure.rig()
  print = Frozen.of(figure.print().cut_up(rig.paper.pattern))
  handle = rig.paper.pattern.corner_named(figure.handle)
  chosen = rig.paper.pattern.crease_named(figure.crease)
  Bench { figure, rig, camera: figure.camera(), print, handle, chosen }
}

// The figure as it was kept, with nothing pulled and nothing to undo. It's none if no folder could
// have left it so.
pub fn Bench.of(kept: Keepsake) -> Bench? {
  claim if result is some(bench) {
    identical(bench.rig.work(), kept.work)
      and (bench.figure, bench.rig.held, bench.handle) == (kept.figure, kept.held, kept.handle)
      and bench.rig.pull is none
  }

  var bench = Bench(kept.figure)
  if kept.held == kept.handle or max(kept.held, kept.handle) >= bench.rig.home.size { return none }
  shape = kept.shape.map(((x, y, z)) => point(x, y, z))
  given = try bench.rig.with_work(kept.work, shape, kept.vigor)
  bench.handle = kept.handle
  bench.rig.hold(kept.held)
  bench.rig.take_work_of(given)
  bench
}

// This is for a figure that has just been read back, which has no steps of its own yet.
pub fn Bench.with_history(self, take history: History) -> Bench { Bench { ..self, history } }

// Hold and Pull.
pub fn Bench.corners(self) -> (Size, Size) { (@rig.held, @handle) }

// What a folder has set: the work, Hold and Pull.
pub fn Bench.setup(self) -> (List<Treatment>, (Size, Size)) { (@rig.work(), @corners()) }

pub fn Bench.keepsake(self) -> Keepsake {
  claim identical(result.work, @rig.work())
  claim (result.figure, result.held, result.handle) == (@figure, @rig.held, @handle)

  shape = @rig.paper.points.map(at => (at.x, at.y, at.z))
  Keepsake {
    figure: @figure,
    held: @rig.held,
    handle: @handle,
    work: @rig.work(),
    shape,
    vigor: @rig.effort.vigor,
  }
}

pub fn Bench.pixel_of(self, corner: Size, lens: Lens) -> Spot {
  lens.project(@rig.paper.points[corner]).xy()
}

// The pointer that has hold of a corner, or of the pin.
pub fn Bench.pointer(self) -> Int? {
  match @hand {
    :dragging(pointer, _) | :carrying_pin(pointer, _) => pointer
    else => none
  }
}

fn Bench.marks(self) -> Marks { Marks { held: @rig.held, handle: @handle } }

pub fn Bench.aim_at(self, at: Spot, lens: Lens) -> Aim? {
  corner = try corner_to_take(@rig.paper, @marks(), lens, at)
  Aim { corner, offset: @pixel_of(corner, lens) - at }
}

// Takes the corner or the pin that's under a pointer, if there is one.
pub fn Bench.grab(edit self, pointer: Int, at: Spot, lens: Lens) {
  if @aim_at(at, lens) is some(aim) { @seize(aim, pointer, at, lens) }
}

// Takes what a pointer was aimed at, though either may have moved since.
pub fn Bench.seize(edit self, aim: Aim, pointer: Int, at: Spot, lens: Lens) {
  @let_go()
  if aim.corner == @rig.held {
    @hand = :carrying_pin(pointer, at)
  } else {
    @handle = aim.corner
    @hand = :dragging(pointer, aim.offset)
    @drag(at, lens)
  }
}

pub fn Bench.drag(edit self, at: Spot, lens: Lens) {
  // A pointer that's reported again where it was changes nothing, and one that has moved is
  // followed.
  claim if old @hand is :dragging(_, offset) and @handle != @rig.held {
    pull = Pull { corner: @handle, to: lens.point_under(at + offset), sight: lens.sight }
    if pull == old @rig.pull {
      identical(self, old self)
    } else {
      identical(@rig.pull, some(pull)) and @rig.settling.ticks <= 60
    }
  }

  match @hand {
    :dragging(_, offset) =>
      @rig.pull_on(Pull { corner: @handle, to: lens.point_under(at + offset), sight: lens.sight })
    :carrying_pin(pointer, _) => @hand = :carrying_pin(pointer, at)
    else => return
  }
}

// The corner that the pin would go into, if it's being carried and were dropped now.
pub fn Bench.pin_target(self, lens: Lens) -> Size? {
  :carrying_pin(_, at) = @hand else return none
  corner_for_pin(@rig.paper, @marks(), lens, at)
}

pub fn Bench.drop(edit self, lens: Lens, stays_pulled: Bool) {
  if @pin_target(lens) is some(corner) { @hold(corner) }
  if stays_pulled and @hand is :dragging(..) { @hand = :parked } else { @let_go() }
}

// If the pin goes into the handle, the two change places.
pub fn Bench.hold(edit self, corner: Size) {
  if corner == @handle { @handle = @rig.held }
  @let_go()
  @rig.hold(corner)
}

// Chooses the corner that has the pin, which can't be the handle.
pub fn Bench.choose_held(edit self, corner: Size) {
  claim @handle == old @handle
  claim if corner == old @handle { identical(self, old self) } else { @rig.held == corner }

  if corner != @handle { @hold(corner) }
}

// Chooses the corner that the arrow keys pull, which can't be the one that has the pin.
pub fn Bench.choose_handle(edit self, corner: Size) {
  claim @rig.held == old @rig.held and identical(@rig.pin, old @rig.pin)
  claim if corner == old @rig.held { identical(self, old self) } else { @handle == corner }

  if corner == @rig.held { return }
  @let_go()
  @handle = corner
}

// Pulls the handle one notch across the screen, where `way` has y upward. The hand never gets far
// ahead of the paper, so that the opposite key takes effect at once.
pub fn Bench.nudge(edit self, way: Spot) {
  if @pointer() is not none { return }
  if @hand is not :parked { @let_go() }
  lens = @camera.lens(spot(1.0, 1.0))
  corner = @rig.paper.points[@handle]
  by = (lens.right * way.x + lens.up * way.y) * notch
  lag = (@rig.pull?.lag_from(corner) else origin) + by
  to = corner + lag * min(1.0, most_notches_ahead * notch / lag.length())
  @rig.pull_on(Pull { corner: @handle, to, sight: lens.sight }, by: by)
  @hand = :parked
}

pub fn Bench.let_go(edit self) {
  claim @hand is :free and @rig.pull is none

  @hand = :free
  @verdict = Verdict()
  @rig.let_go()
}

// Tugs the figure's own handle, so many times or for good. A pin in that corner goes back to where
// it started.
pub fn Bench.start_tugging(edit self, times: Int?) {
  corner = @rig.paper.pattern.corner_named(@figure.handle)
  if corner == @rig.held { @hold(@rig.paper.pattern.corner_named(@figure.held)) }
  @let_go()
  @handle = corner
  @hand = :tugging(Tugging { corner, start: @rig.paper.points[corner], tugs_left: times })
}

pub fn Bench.toggle_tugging(edit self) {
  if @hand is :tugging(_) { @let_go() } else { @start_tugging(none) }
}

pub fn Bench.sides(self, crease: Size, both_sides: Bool) -> Sides {
  Sides { crease, twin: if both_sides { @rig.paper.pattern.creases[crease].twin } else { none } }
}

// Whether a control that's used on `crease` is meant to act on `other`.
spec fn reaches(rig: Rig, crease: Size, both_sides: Bool, other: Size) -> Bool {
  other == crease or (both_sides and rig.paper.pattern.creases.get(crease)?.twin == some(other))
}

// The figure has that crease, no other crease's work has changed, and the paper hasn't moved.
spec fn spares_the_rest(before: Rig, after: Rig, crease: Size, both_sides: Bool) -> Bool {
  crease < before.springs.size
    and identical(after.paper.points, before.paper.points)
    and after.springs.size == before.springs.size
    and every i, spring in before.springs {
      reaches(before, crease, both_sides, i)
        or (identical(after.springs[i], spring)
          and identical(after.paper.tapes[i], before.paper.tapes[i]))
    }
}

pub fn Bench.stiffen(edit self, crease: Size, stiffness: Stiffness, both_sides: Bool = false) {
  claim spares_the_rest(old @rig, @rig, crease, both_sides)
    and identical(@rig.paper, old @rig.paper)
  claim every i, spring in old @rig.springs {
    if reaches(old @rig, crease, both_sides, i) {
      identical(@rig.springs[i], Spring { ..spring, stiffness })
    }
  }

  sides = @sides(crease, both_sides)
  @history.note_slide(sides, :stiffness, @rig)
  sides.change(edit @rig, (edit rig, side) => rig.stiffen(side, stiffness))
}

pub fn Bench.press(edit self, crease: Size, angle: F64, both_sides: Bool = false) {
  sides = @sides(crease, both_sides)
  @history.note_slide(sides, :resting_angle, @rig)
  sides.change(edit @rig, (edit rig, side) => rig.press(side, angle))
}

// Moves the Resting angle slider. A slide that comes back to where it began leaves the crease as it
// was, though pressing a crease to its own angle would make it firmer. A twin ends the same way.
pub fn Bench.slide_angle_to(edit self, number: Size, degrees: Int, both_sides: Bool = false) {
  claim spares_the_rest(old @rig, @rig, number, both_sides)
    and identical(@rig.paper, old @rig.paper)
  claim every i, spring in old @rig.springs {
    identical(@rig.springs[i], Spring { ..spring, pressed_to: @rig.springs[i].pressed_to })
  }

  // Twins are folded alike, so they end with the same resting angle.
  claim every i, side in @rig.paper.pattern.creases {
    if reaches(old @rig, number, both_sides, i)
        and identical(side.angle, @rig.paper.pattern.creases[number].angle) {
      identical(@rig.springs[i].pressed_to, @rig.springs[number].pressed_to)
    }
  }

  crease = @rig.paper.pattern.creases[number]
  is_own_angle = degrees == crease.degrees_of(crease.angle)
  @press(number, F64(degrees).to_radians() * crease.angle.sign(), both_sides: both_sides)
  if is_own_angle and @history.began_unpressed() {
    @sides(number, both_sides).change(edit @rig, Rig.unpress)
  }
}

// The next move of a slider will begin a new step.
pub fn Bench.end_slide(edit self) { @history.end_slide(@rig) }

pub fn Bench.relax(edit self, crease: Size, both_sides: Bool = false) {
  claim spares_the_rest(old @rig, @rig, crease, both_sides)
    and identical(@rig.paper, old @rig.paper)
  claim every i, spring in @rig.springs {
    if reaches(old @rig, crease, both_sides, i) {
      spring.stiffness == 1 and spring.pressed_to is none
    }
  }

  @sides(crease, both_sides).take_step(edit @rig, edit @history, Rig.relax)
}

pub fn Bench.tape_shut(edit self, crease: Size, both_sides: Bool = false) {
  claim spares_the_rest(old @rig, @rig, crease, both_sides)
    and identical(@rig.paper, old @rig.paper)
  claim every i, tape in @rig.paper.tapes {
    if reaches(old @rig, crease, both_sides, i) and tape is none {
      0 < @rig.springs[i].ticks_to_tape <= 2 * 60
    }
  }

  @sides(crease, both_sides).take_step(edit @rig, edit @history, Rig.tape_shut)
}

pub fn Bench.tape(edit self, crease: Size, both_sides: Bool = false) {
  claim spares_the_rest(old @rig, @rig, crease, both_sides)
  claim every i, tape in old @rig.paper.tapes {
    angle = (old @rig.paper).angle_of(i)
    if reaches(old @rig, crease, both_sides, i) and tape is none and angle.is_finite() {
      identical(@rig.paper.tapes[i], some(angle))
    }
  }

  @sides(crease, both_sides).take_step(edit @rig, edit @history, Rig.tape)
}

pub fn Bench.remove_tape(edit self, crease: Size, both_sides: Bool = false) {
  claim spares_the_rest(old @rig, @rig, crease, both_sides)
  claim every i, tape in @rig.paper.tapes {
    if reaches(old @rig, crease, both_sides, i) {
      tape is none and not @rig.springs[i].is_shutting()
    }
  }

  @sides(crease, both_sides).take_step(edit @rig, edit @history, Rig.remove_tape)
}

// Folds the figure afresh, and keeps only its history.
pub fn Bench.start_over(edit self) {
  fresh = Bench(@figure)
  @history.note_step(@rig, fresh.rig)
  self = Bench { ..fresh, history: @history }
}

// Takes the work, Hold and Pull of a figure from a link or from another tab, as one step.
pub fn Bench.open(edit self, other: Bench, source: Source, step: Step) {
  require other.figure == @figure
  claim has_same_work(@rig, other.rig) and (@rig.held, @handle) == (other.rig.held, other.handle)

  @history.note_step(@rig, other.rig, source: source, step: step)
  self = Bench { ..other, camera: @camera, chosen: @chosen, history: @history }
  @let_go()
}

pub fn Bench.can_undo(self) -> Bool { @history.can_undo(@rig) }

pub fn Bench.can_redo(self) -> Bool { @history.can_redo(@rig) }

// Hold, Pull, the view and the hand are the same.
spec fn is_handled_alike(bench: Bench, other: Bench) -> Bool {
  (bench.rig.held, bench.handle, bench.chosen) == (other.rig.held, other.handle, other.chosen)
    and identical(
      (bench.camera, bench.hand, bench.rig.pull),
      (other.camera, other.hand, other.rig.pull),
    )
}

pub fn Bench.undo(edit self) {
  claim every earlier: Rig {
    if (old @history).undoes_to(old @rig, earlier) { has_same_work(@rig, earlier) }
  }

  claim if old @can_undo() { @history.redoes_to(@rig, old @rig) } else { identical(@rig, old @rig) }
  claim is_handled_alike(self, old self)

  if @history.undo(@rig) is some(earlier) { @rig.take_work_of(earlier) }
}

pub fn Bench.redo(edit self) {
  claim every later: Rig {
    if (old @history).redoes_to(old @rig, later) { has_same_work(@rig, later) }
  }

  claim if old @can_redo() { @history.undoes_to(@rig, old @rig) } else { identical(@rig, old @rig) }
  claim is_handled_alike(self, old self)

  if @history.redo(@rig) is some(later) { @rig.take_work_of(later) }
}

pub fn Bench.tick(edit self) {
  // A hand that isn't tugging by itself keeps its pull, and from the 180th tick nothing moves.
  claim if old @hand is not :tugging(_) and old @rig.pull is not none {
    identical(@hand, old @hand)
      and identical(@rig.pull, old @rig.pull)
      and @rig.settling.ticks == old @rig.settling.ticks + 1
      and (@rig.settling.ticks < 3 * 60 or identical(@rig.paper.points, old @rig.paper.points))
  }

  // Once the figure rests, the caption's reason agrees with the gauge and the tapes.
  claim if old @is_pulled_by_hand() and @rig.is_still() { is_honest(@verdict.reason, @rig) }
  claim if not old @is_pulled_by_hand() { @verdict.reason is none }

  is_pulled = @is_pulled_by_hand()
  if edit @hand is :tugging(tugging) and not tugging.advance(edit @rig, @figure) { @hand = :free }
  @rig.tick()
  if is_pulled { @verdict.follow(@rig) } else { @verdict = Verdict() }
}

fn Bench.is_pulled_by_hand(self) -> Bool {
  @hand is not :tugging(_) and @rig.felt_pull() is not none
}

pub fn Bench.is_still(self) -> Bool { @rig.is_still() and @hand is not :tugging(_) }
