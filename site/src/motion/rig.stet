// A figure in motion: its paper, the pin that holds one corner and the hand that pulls another.
import ../geometry { Point, origin }
import ../paper { Paper, adds_tape, keeps_tapes, removes_tape }
import ./contacts { Contact, contacts_within, is_pierced, thickness }
import ./effort { Chase, Effort, Feel, weakest_vigor }
import ./forces { propose, uprightness }
import ./hinges { Swing, levers_of }
import ./load { Load, Standing, least_gap }
import ./ribs { Rib, ribs_of }
import ./settling { Settling }
import ./spring { Spring, Stiffness, shut_angle }
import ./treatment { Treatment }

// A figure moves a tick at a time. A step is something else, which Undo takes back.
pub const tick_seconds = 1.0 / 60.0

// The claims about rest count 60 ticks to a second.
claim 60.0 * tick_seconds == 1.0

// No corner goes farther than this in one tick. Time slows down for a figure that's about to.
const longest_move = 0.1

// A lean can't be measured past a quarter turn, since upside down looks the same as upright, so the
// pin rights an overturned figure in another way. It keeps to that until the figure is this
// upright, because changing from one way to the other gives the figure a kick. For the same
// reason, it doesn't change back while the paper is taut.
const righted = 0.5

// Time slows down for a figure that moves fast, so a count of ticks can't say when a squeeze is
// done. Between these two counts, it ends once the crease is nearly shut or has stopped closing.
const least_ticks_to_shut = 45
const most_ticks_to_shut = 120
const nearly_shut = 172.0.to_radians()
const least_closing_speed = 10.0.to_radians()

// The roughest handling forces a crease about 8° past its stop. One that's this far past it is
// inside out, or has gone through itself.
const inside_out = 30.0.to_radians()

// Another browser may work out a crease's range a little differently.
const rounding = 1e-9

const pin_speed = 1.5
const still_speed = 0.002

// A hand that takes a corner toward `to`. A pointer can't say how deep to go, so the corner is free
// to move along `sight`, which has a length of 1.
pub data Pull { corner: Size, to: Point, sight: Point }

// How far the hand is ahead of a corner that's `at` some point, as seen along the line of sight.
pub fn Pull.lag_from(self, at: Point) -> Point { @to - at - @sight * @sight.dot(@to - at) }

// `home` is the shape as first folded, and `travel` is how far its creases can open from there.
// `layer_load` is as the last move left it, and `standing` as it was when the hand was last light.
pub type Rig {
  pub readonly paper: Paper,
  pub readonly home: List<Point>,
  pub readonly velocities: List<Point>,
  pub readonly springs: List<Spring>,
  pub readonly ribs: List<Rib>,
  pub readonly held: Size,
  pub readonly pin: Point,
  pub readonly pull: Pull? = none,
  pub readonly effort: Effort = Effort(),
  pub readonly is_overturned: Bool = false,
  pub readonly settling: Settling = Settling(none),
  travel: F64,
  layer_load: F64 = 0.0,
  standing: Standing = Standing(),
}
  // The hand and the pin never have the same corner.
  claim if @pull is some(pull) { pull.corner != @held }
  claim @springs.size == @paper.tapes.size
  claim every method except [remove_tape, take_work_of] { keeps_tapes(old @paper, @paper) }

  // Any change starts the count toward rest again, so that a figure which has stopped answers it.
  claim every pub method except [pull_on, tick] { @settling.is_fresh() }

// Every crease has the same stiffness, resting angle and tape, and the same ones are being
// squeezed.
pub spec fn has_same_work(rig: Rig, other: Rig) -> Bool {
  identical(rig.paper.tapes, other.paper.tapes)
    and rig.springs.size == other.springs.size
    and every i, spring in rig.springs {
      spring.stiffness == other.springs[i].stiffness
        and identical(spring.pressed_to, other.springs[i].pressed_to)
        and spring.is_shutting() == other.springs[i].is_shutting()
    }
}

pub fn Rig.new(take paper: Paper, held: Size, travel: F64) -> Rig {
  home = copy paper.points
  springs = paper.tapes.map(_ => Spring {})
  (ribs, velocities) = (ribs_of(paper.pattern), home.map(_ => origin))
  Rig { paper, springs, ribs, velocities, held, pin: home[held], home, travel }
}

// This figure with work that comes from outside the page, in the shape that came with it. It's none
// if no folder could have left it so.
pub fn Rig.with_work(self, work: [Treatment], take shape: List<Point>, vigor: F64) -> Rig? {
  require not @is_taped()
  claim if result is some(rig) {
    identical(rig.work(), work) and not is_pierced(@paper.pattern, shape)
  }

  if not (weakest_vigor <= vigor <= 1.0) { return none }
  paper = try @paper.refolded(shape, work.map(treatment => treatment.taped_at()))
  if is_pierced(paper.pattern, paper.points) { return none }
  for crease, treatment in work {
    if not @swing_of(crease).has(paper.angle_of(crease), inside_out) { return none }
    if treatment.pressed_to is some(angle) and not @pressable(crease).has(angle, rounding) {
      return none
    }
  }

  springs = work.map(treatment => Spring {
    stiffness: treatment.stiffness,
    pressed_to: treatment.pressed_to,
    ticks_to_tape: if treatment.tape is :squeezing { most_ticks_to_shut } else { 0 },
  })

  // Only a pull could have kept the figure from its first shape, unless its work does.
  given = Rig { ..self, paper, springs, effort: Effort(vigor: vigor) }
  if given.is_kept_from_home() { given } else { Rig { ..self, springs } }
}

pub fn Rig.swing_of(self, crease: Size) -> Swing {
  hinges.swing_of(@paper.pattern.creases[crease].angle, @travel)
}

// The angles to which a crease can be pressed.
pub fn Rig.pressable(self, crease: Size) -> Swing {
  swing = @swing_of(crease)
  Swing { low: max(swing.low, -shut_angle), high: min(swing.high, shut_angle) }
}

// How far a crease has been opened from its resting angle. It's negative if it has been closed.
pub fn Rig.opening_of(self, number: Size) -> F64 {
  crease = @paper.pattern.creases[number]
  (@springs[number].resting_angle(crease) - @paper.angle_of(number)) * crease.angle.sign()
}

pub fn Rig.treatment_of(self, crease: Size) -> Treatment {
  Treatment.of(@springs[crease], @paper.tapes[crease])
}

// Every crease's stiffness, resting angle and tape.
pub fn Rig.work(self) -> List<Treatment> {
  claim result.size == @springs.size
  claim every i, treatment in result {
    treatment.stiffness == @springs[i].stiffness
      and identical(treatment.pressed_to, @springs[i].pressed_to)
      and identical(treatment.taped_at(), @paper.tapes[i])
      and (treatment.tape is :squeezing) == (@paper.tapes[i] is none and @springs[i].is_shutting())
  }

  List.filled_by(@springs.size, crease => @treatment_of(crease))
}

pub fn Rig.has_work(self) -> Bool { @work().any(treatment => not treatment.is_plain()) }

pub fn Rig.stiffen(edit self, crease: Size, stiffness: Stiffness) {
  claim identical(@paper, old @paper)

  @springs[crease].stiffness = stiffness
  @stir()
}

// Gives a crease a new resting angle. Under a tape, that only shows once the tape is removed.
pub fn Rig.press(edit self, crease: Size, angle: F64) {
  claim identical(@paper, old @paper)

  range = @pressable(crease)
  @springs[crease].pressed_to = angle.clamp(range.low, range.high)
  @stir()
}

pub fn Rig.unpress(edit self, crease: Size) {
  claim identical(@paper, old @paper)

  @springs[crease].pressed_to = none
  @stir()
}

// Undoes any stiffening and pressing.
pub fn Rig.relax(edit self, crease: Size) {
  claim identical(@paper, old @paper)

  @springs[crease].stiffness = 1
  @springs[crease].pressed_to = none
  @stir()
}

pub fn Rig.tape(edit self, crease: Size) {
  claim adds_tape(old @paper, @paper, crease)

  @springs[crease].ticks_to_tape = 0
  @paper.tape(crease)
  @stir()
}

// Squeezes a crease as far shut as the rest of the figure lets it go, and then tapes it there.
pub fn Rig.tape_shut(edit self, crease: Size) {
  claim identical(@paper, old @paper)
  claim crease < @springs.size
    and (@paper.tapes[crease] is not none or 0 < @springs[crease].ticks_to_tape <= 2 * 60)

  if @paper.tapes[crease] is none {
    @springs[crease].ticks_to_tape = most_ticks_to_shut
    @effort.loosen_grip()
  }

  @stir()
}

pub fn Rig.remove_tape(edit self, crease: Size) {
  claim removes_tape(old @paper, @paper, crease) and not @springs[crease].is_shutting()

  @springs[crease].ticks_to_tape = 0
  @paper.remove_tape(crease)
  @stir()
}

// Brings back the work of another rig of the same figure, and leaves the pin and the pull alone.
// The shape comes too, and so does what was known of its load, or the hand would count that as its
// own and ease off to nothing.
pub fn Rig.take_work_of(edit self, other: Rig) {
  claim has_same_work(self, other) and identical(@work(), other.work())
  claim @held == old @held and identical(@pin, old @pin) and identical(@pull, old @pull)

  velocities = other.velocities.map(_ => origin)
  self = Rig { ..other, velocities, held: @held, pin: @pin, pull: @pull }
  for edit spring in @springs {
    if spring.is_shutting() { spring.ticks_to_tape = most_ticks_to_shut }
  }

  // The pin may have been in another corner then. Only rounding could make the paper refuse this.
  way = @pin - @paper.points[@held]
  _ = @paper.move_to(@paper.points.map(at => at + way))
  @effort.loosen_grip()
  @stir()
}

// Moves the pin to another corner, and lets go of any pull.
pub fn Rig.hold(edit self, corner: Size) {
  claim identical(@paper, old @paper)

  @let_go()
  @held = corner
  @pin = @paper.points[corner]
}

// Starts a pull, or moves the hand. The corner that's held can't be pulled. A key's pull
// drifts along with its corner, so it says how far the hand has moved `by` itself.
pub fn Rig.pull_on(edit self, pull: Pull, by: Point? = none) {
  claim identical(@paper, old @paper)

  // Giving the same pull again changes nothing, so it can't put off the figure's rest.
  spec is_new = pull.corner != old @held and pull != old @pull
  claim if not is_new { identical(self, old self) }

  // Any other leaves it at least a second to follow. Only a tremor doesn't start the count afresh.
  claim if is_new {
    identical(@pull, some(pull))
      and @settling.ticks <= 60
      and (@settling.is_fresh() or (old @settling).is_within_a_tremor(pull))
  }

  if pull.corner == @held or pull == @pull { return }
  if @pull is some(last) { @effort.follow_hand(by else pull.lag_from(last.to)) }
  @pull = pull
  @settling.follow(pull)
}

pub fn Rig.let_go(edit self) {
  claim identical(@paper, old @paper)

  @pull = none
  @effort.loosen_grip()
  @stir()
}

// The pull that the paper feels. The hand goes slack while a crease is being squeezed shut, or the
// tape would go on wherever the two had fought to a stop.
pub fn Rig.felt_pull(self) -> Pull? {
  if @is_shutting() { none } else { @pull }
}

// Whatever changes the forces on the figure has to call this, or the figure may not answer.
fn Rig.stir(edit self) {
  @settling = Settling(@pull)
  @effort.begin_stroke()
}

pub fn Rig.crease_drag(self) -> F64 {
  if @felt_pull() is none { 0.0 } else { @effort.crease_drag(@load()) }
}

// Whether the hand wants to go farther than the paper will.
pub fn Rig.is_taut(self) -> Bool { @effort.is_taut() }

// Whether another tick would change nothing that shows.
pub fn Rig.is_still(self) -> Bool {
  @top_speed() * @settling.pace() < still_speed and not @is_shutting()
}

pub fn Rig.tick(edit self) {
  // A squeeze ends in a tape by the time that its count runs out, and no other crease is taped.
  claim every i, spring in old @springs {
    i < @springs.size
      and @springs[i].ticks_to_tape <= max(spring.ticks_to_tape - 1, 0)
      and if spring.is_shutting() and not @springs[i].is_shutting() {
        @paper.tapes[i] is not none or not @paper.angle_of(i).is_finite()
      } else {
        identical(@paper.tapes[i], (old @paper.tapes)[i])
      }
  }

  // While a pull is left alone, its ticks are counted, and after three seconds nothing moves.
  claim identical(@pull, old @pull)
  claim if @pull is not none { @settling.ticks == old @settling.ticks + 1 }
  claim if @settling.ticks >= 3 * 60 { identical(@paper.points, old @paper.points) }

  // For two seconds after a change, every tick tries to move it.
  claim @settling.ticks <= old @settling.ticks + 1
  claim if @settling.ticks <= 2 * 60 { Rig.move called }

  if @is_kept_from_home() { @settling.count_tick() }
  if not @settling.has_stopped() { @move() }
  is_held_back = @chase() is some(chase) and @effort.is_held_back(chase, @load(), @settling)
  @effort.count_tick(is_held_back)
  for crease in 0..@springs.size {
    if not @springs[crease].is_shutting() { continue }
    @springs[crease].ticks_to_tape -= 1
    if @is_squeezed_enough(crease) { @springs[crease].ticks_to_tape = 0 }
    if not @springs[crease].is_shutting() { @paper.tape(crease) }
  }
}

fn Rig.is_squeezed_enough(self, crease: Size) -> Bool {
  most_ticks_to_shut - @springs[crease].ticks_to_tape >= least_ticks_to_shut
    and (@paper.angle_of(crease).abs() >= nearly_shut
      or @closing_speed(crease) < least_closing_speed)
}

// In radians a second. It's negative while the crease opens.
fn Rig.closing_speed(self, number: Size) -> F64 {
  crease = @paper.pattern.creases[number]
  levers = levers_of(crease.hinge, @paper.points)
  levers.sum(lever => lever.direction.dot(@velocities[lever.corner])) * crease.angle.sign()
}

// Whether anything keeps the figure from its first shape. If not, it's never cut short on its way
// back there.
fn Rig.is_kept_from_home(self) -> Bool {
  @pull is not none or @is_taped() or @is_pressed() or @is_shutting()
}

pub fn Rig.is_taped(self) -> Bool { @paper.tapes.any(tape => tape is not none) }

fn Rig.is_pressed(self) -> Bool { @springs.any(spring => spring.pressed_to is not none) }

fn Rig.is_shutting(self) -> Bool { @springs.any(spring => spring.is_shutting()) }

// If the paper refuses a move, a shorter one is tried.
fn Rig.move(edit self) {
  claim identical(@paper.tapes, old @paper.tapes) and identical(@springs, old @springs)
  claim identical(@pull, old @pull) and @settling.ticks == old @settling.ticks

  upright = uprightness(@home, @paper.points)
  @is_overturned = upright < 0.0 or (@is_overturned and (upright < righted or @is_taut()))
  contacts = contacts_within(longest_move, @paper.pattern, @paper.points)
  var seconds = min(tick_seconds, 0.7 * longest_move / @top_speed()) * @settling.pace()
  for _ in 0..4 {
    if @try_move(contacts, seconds) {
      @return_pin(seconds)
      if @effort.is_light(@chase()) { @standing = @load().as_standing() }
      @effort.follow_move(@feel(), seconds, edit @settling)
      return
    }

    for edit velocity in @velocities { velocity *= 0.3 }
    seconds /= 3.0
  }

  @effort.follow_refusal(@feel(), edit @settling)
}

fn Rig.try_move(edit self, contacts: [Contact], seconds: F64) -> Bool {
  points = propose(self, contacts, seconds)
  moves = List.filled_by(points.size, i => points[i] - @paper.points[i])
  if moves.any(move => move.length() > longest_move) { return false }
  if contacts.any(contact => is_breached(contact, points)) { return false }
  if is_pierced(@paper.pattern, points) or not @paper.move_to(points) { return false }
  @velocities = moves.map(move => move / seconds)
  @layer_load =
    contacts.map(contact => 1.0 - contact.gap_in(@paper.points) / thickness).max() else 0.0
  true
}

fn is_breached(contact: Contact, points: [Point]) -> Bool {
  contact.gap_in(points) <= min(0.9 * contact.gap, least_gap * thickness)
}

// A pin that's put in while the figure is pulled aside carries it back to the middle of the stage.
fn Rig.return_pin(edit self, seconds: F64) {
  way = @home[@held] - @pin
  @pin += way * min(1.0, pin_speed * seconds / way.length())
}

fn Rig.feel(self) -> Feel {
  Feel { load: @load(), chase: @chase(), is_pressed: @is_pressed(), is_shutting: @is_shutting() }
}

// How the pulled corner is keeping up. It's none while the paper feels no pull.
pub fn Rig.chase(self) -> Chase? {
  pull = try @felt_pull()
  lag = pull.lag_from(@paper.points[pull.corner])
  Chase { lag: lag.length(), speed: lag.normalize_or_zero().dot(@velocities[pull.corner]) }
}

pub fn Rig.load(self) -> Load {
  Load.of(@paper, @layer_load, if @is_taped() or @is_pressed() { @standing } else { none })
}

fn Rig.top_speed(self) -> F64 {
  @velocities.map(velocity => velocity.length()).max() else 0.0
}
