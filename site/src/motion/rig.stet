// A figure in motion: its paper, the pin that holds one corner and the hand that pulls another.
// This file has what can be done to it. Its parts take a tick, and vet work from outside the page.
import ../geometry { Point, origin }
import ../paper { Paper, adds_tape, keeps_tapes, removes_tape }
import ./contacts { Contact, contacts_within, is_pierced, thickness }
import ./effort { Chase, Effort, Feel, weakest_vigor }
import ./forces { propose, uprightness }
import ./hinges { Swing, levers_of }
import ./load { Load, Standing, least_gap }
import ./ribs { Rib, ribs_of }
import ./settling { Settling }
import ./spring { Spring, Stiffness, shut_angle }
import ./treatment { Treatment }

part ticking, vetting

// A hand that takes a corner toward `to`. A pointer can't say how deep to go, so the corner is free
// to move along `sight`, which has a length of 1.
pub data Pull { corner: Size, to: Point, sight: Point }

// How far the hand is ahead of a corner that's `at` some point, as seen along the line of sight.
pub fn Pull.lag_from(self, at: Point) -> Point { @to - at - @sight * @sight.dot(@to - at) }

// `home` is the shape as first folded, and `travel` is how far its creases can open from there.
// `layer_load` is as the last move left it, and `standing` as it was when the hand was last light.
pub type Rig {
  pub readonly paper: Paper,
  pub readonly home: List<Point>,
  pub readonly velocities: List<Point>,
  pub readonly springs: List<Spring>,
  pub readonly ribs: List<Rib>,
  pub readonly held: Size,
  pub readonly pin: Point,
  pub readonly pull: Pull? = none,
  pub readonly effort: Effort = Effort(),
  pub readonly is_overturned: Bool = false,
  pub readonly settling: Settling = Settling(none),
  travel: F64,
  layer_load: F64 = 0.0,
  standing: Standing = Standing(),
}
  // The hand and the pin never have the same corner.
  claim if @pull is some(pull) { pull.corner != @held }
  claim @springs.size == @paper.tapes.size
  claim every method except [remove_tape, take_work_of] { keeps_tapes(old @paper, @paper) }

  // Any change starts the count toward rest again, so that a figure which has stopped answers it.
  claim every pub method except [pull_on, tick] { @settling.is_fresh() }

// Every crease has the same stiffness, resting angle and tape, and the same ones are being
// squeezed.
pub spec fn has_same_work(rig: Rig, other: Rig) -> Bool {
  identical(rig.paper.tapes, other.paper.tapes)
    and rig.springs.size == other.springs.size
    and every i, spring in rig.springs {
      spring.stiffness == other.springs[i].stiffness
        and identical(spring.pressed_to, other.springs[i].pressed_to)
        and spring.is_shutting() == other.springs[i].is_shutting()
    }
}

pub fn Rig.new(take paper: Paper, held: Size, travel: F64) -> Rig {
  home = copy paper.points
  springs = paper.tapes.map(_ => Spring {})
  (ribs, velocities) = (ribs_of(paper.pattern), home.map(_ => origin))
  Rig { paper, springs, ribs, velocities, held, pin: home[held], home, travel }
}

pub fn Rig.swing_of(self, crease: Size) -> Swing {
  hinges.swing_of(@paper.pattern.creases[crease].angle, @travel)
}

// The angles to which a crease can be pressed.
pub fn Rig.pressable(self, crease: Size) -> Swing {
  swing = @swing_of(crease)
  Swing { low: max(swing.low, -shut_angle), high: min(swing.high, shut_angle) }
}

// How far a crease has been opened from its resting angle. It's negative if it has been closed.
pub fn Rig.opening_of(self, number: Size) -> F64 {
  crease = @paper.pattern.creases[number]
  (@springs[number].resting_angle(crease) - @paper.angle_of(number)) * crease.angle.sign()
}

pub fn Rig.treatment_of(self, crease: Size) -> Treatment {
  Treatment.of(@springs[crease], @paper.tapes[crease])
}

// Every crease's stiffness, resting angle and tape.
pub fn Rig.work(self) -> List<Treatment> {
  claim result.size == @springs.size
  claim every i, treatment in result {
    treatment.stiffness == @springs[i].stiffness
      and identical(treatment.pressed_to, @springs[i].pressed_to)
      and identical(treatment.taped_at(), @paper.tapes[i])
      and (treatment.tape is :squeezing) == (@paper.tapes[i] is none and @springs[i].is_shutting())
  }

  List.filled_by(@springs.size, crease => @treatment_of(crease))
}

pub fn Rig.has_work(self) -> Bool { @work().any(treatment => not treatment.is_plain()) }

pub fn Rig.stiffen(edit self, crease: Size, stiffness: Stiffness) {
  claim identical(@paper, old @paper)

  @springs[crease].stiffness = stiffness
  @stir()
}

// Gives a crease a new resting angle. Under a tape, that only shows once the tape is removed.
pub fn Rig.press(edit self, crease: Size, angle: F64) {
  claim identical(@paper, old @paper)

  range = @pressable(crease)
  @springs[crease].pressed_to = angle.clamp(range.low, range.high)
  @stir()
}

pub fn Rig.unpress(edit self, crease: Size) {
  claim identical(@paper, old @paper)

  @springs[crease].pressed_to = none
  @stir()
}

// Undoes any stiffening and pressing.
pub fn Rig.relax(edit self, crease: Size) {
  claim identical(@paper, old @paper)

  @springs[crease].stiffness = 1
  @springs[crease].pressed_to = none
  @stir()
}

pub fn Rig.tape(edit self, crease: Size) {
  claim adds_tape(old @paper, @paper, crease)

  @springs[crease].ticks_to_tape = 0
  @paper.tape(crease)
  @stir()
}

// Squeezes a crease as far shut as the rest of the figure lets it go, and then tapes it there.
pub fn Rig.tape_shut(edit self, crease: Size) {
  claim identical(@paper, old @paper)
  claim crease < @springs.size
    and (@paper.tapes[crease] is not none or 0 < @springs[crease].ticks_to_tape <= 2 * 60)

  if @paper.tapes[crease] is none {
    @springs[crease].ticks_to_tape = most_ticks_to_shut
    @effort.loosen_grip()
  }

  @stir()
}

pub fn Rig.remove_tape(edit self, crease: Size) {
  claim removes_tape(old @paper, @paper, crease) and not @springs[crease].is_shutting()

  @springs[crease].ticks_to_tape = 0
  @paper.remove_tape(crease)
  @stir()
}

// Brings back the work of another rig of the same figure, and leaves the pin and the pull alone.
// The shape comes too, and so does what was known of its load, or the hand would count that as its
// own and ease off to nothing.
pub fn Rig.take_work_of(edit self, other: Rig) {
  claim has_same_work(self, other) and identical(@work(), other.work())
  claim @held == old @held and identical(@pin, old @pin) and identical(@pull, old @pull)

  velocities = other.velocities.map(_ => origin)
  self = Rig { ..other, velocities, held: @held, pin: @pin, pull: @pull }
  for edit spring in @springs {
    if spring.is_shutting() { spring.ticks_to_tape = most_ticks_to_shut }
  }

  // The pin may have been in another corner then. Only rounding could make the paper refuse this.
  way = @pin - @paper.points[@held]
  _ = @paper.move_to(@paper.points.map(at => at + way))
  @effort.loosen_grip()
  @stir()
}

// Moves the pin to another corner, and lets go of any pull.
pub fn Rig.hold(edit self, corner: Size) {
  claim identical(@paper, old @paper)

  @let_go()
  @held = corner
  @pin = @paper.points[corner]
}

// Starts a pull, or moves the hand. The corner that's held can't be pulled. A key's pull
// drifts along with its corner, so it says how far the hand has moved `by` itself.
pub fn Rig.pull_on(edit self, pull: Pull, by: Point? = none) {
  claim identical(@paper, old @paper)

  // Giving the same pull again changes nothing, so it can't put off the figure's rest.
  spec is_new = pull.corner != old @held and pull != old @pull
  claim if not is_new { identical(self, old self) }

  // Any other leaves it at least a second to follow. Only a tremor doesn't start the count afresh.
  claim if is_new {
    identical(@pull, some(pull))
      and @settling.ticks <= 60
      and (@settling.is_fresh() or (old @settling).is_within_a_tremor(pull))
  }

  if pull.corner == @held or pull == @pull { return }
  if @pull is some(last) { @effort.follow_hand(by else pull.lag_from(last.to)) }
  @pull = pull
  @settling.follow(pull)
}

pub fn Rig.let_go(edit self) {
  claim identical(@paper, old @paper)

  @pull = none
  @effort.loosen_grip()
  @stir()
}

// The pull that the paper feels. The hand goes slack while a crease is being squeezed shut, or the
// tape would go on wherever the two had fought to a stop.
pub fn Rig.felt_pull(self) -> Pull? {
  if @is_shutting() { none } else { @pull }
}

// Whatever changes the forces on the figure has to call this, or the figure may not answer.
fn Rig.stir(edit self) {
  @settling = Settling(@pull)
  @effort.begin_stroke()
}

pub fn Rig.crease_drag(self) -> F64 {
  if @felt_pull() is none { 0.0 } else { @effort.crease_drag(@load()) }
}

// Whether the hand wants to go farther than the paper will.
pub fn Rig.is_taut(self) -> Bool { @effort.is_taut() }

// Whether anything keeps the figure from its first shape. If not, it's never cut short on its way
// back there.
fn Rig.is_kept_from_home(self) -> Bool {
  @pull is not none or @is_taped() or @is_pressed() or @is_shutting()
}

pub fn Rig.is_taped(self) -> Bool { @paper.tapes.any(tape => tape is not none) }

fn Rig.is_pressed(self) -> Bool { @springs.any(spring => spring.pressed_to is not none) }

fn Rig.is_shutting(self) -> Bool { @springs.any(spring => spring.is_shutting()) }

// How the pulled corner is keeping up. It's none while the paper feels no pull.
pub fn Rig.chase(self) -> Chase? {
  pull = try @felt_pull()
  lag = pull.lag_from(@paper.points[pull.corner])
  Chase { lag: lag.length(), speed: lag.normalize_or_zero().dot(@velocities[pull.corner]) }
}

pub fn Rig.load(self) -> Load {
  Load.of(@paper, @layer_load, if @is_taped() or @is_pressed() { @standing } else { none })
}
