// A figure in motion: its paper, the pin that holds one corner and the hand that pulls another.
import ../geometry { Point, origin }
import ../paper { Paper, adds_tape, keeps_tapes, removes_tape }
import ./contacts { Contact, contacts_within, is_pierced, thickness }
import ./forces { grip_per_sag, hand_lead, propose, uprightness }
import ./hinges { Swing, levers_of }
import ./load { Load, Standing, least_gap, spring_load }
import ./ribs { Rib, ribs_of }
import ./settling { Settling }
import ./spring { Spring, Stiffness, shut_angle }
import ./stroke { Stroke }
import ./treatment { Treatment }

// A figure moves a tick at a time. A step is something else, which Undo takes back.
pub const tick_seconds = 1.0 / 60.0

// The claims about rest count 60 ticks to a second.
claim 60.0 * tick_seconds == 1.0

// No corner goes farther than this in one tick. Time slows down for a figure that's about to.
const longest_move = 0.1

// The hand pulls just hard enough to use this share of what the paper can take. The rest is a
// margin, so that a pull comes to a smooth stop, and isn't refused outright.
const hand_load = 0.5
const weakest_grip = 0.01
const strongest_grip = 100.0

// Paper that uses less than this share has stretch to spare.
const slack_load = 0.475

// The hand gives ground only while the paper is overloaded, at this speed times the overload.
const giving_speed = 1.2

const weakest_vigor = 0.001

// A hand with less grip than this adds next to nothing, so the load that it finds is standing.
const light_grip = 0.25

// The creases' drag in paper that's fully loaded, and what the strongest grip adds to that.
const loaded_drag = 1.0
const gripped_drag = 0.06

// A lean can't be measured past a quarter turn, since upside down looks the same as upright, so the
// pin rights an overturned figure in another way. It keeps to that until the figure is this
// upright, because changing from one way to the other gives the figure a kick. For the same
// reason, it doesn't change back while the paper is taut.
const righted = 0.5

// Paper counts as taut for this long after it last held the hand back, which bridges the gap
// between two of a held key's repeats.
const ticks_to_slacken = 8

// Time slows down for a figure that moves fast, so a count of ticks can't say when a squeeze is
// done. Between these two counts, it ends once the crease is nearly shut or has stopped closing.
const least_ticks_to_shut = 45
const most_ticks_to_shut = 120
const nearly_shut = 172.0.to_radians()
const least_closing_speed = 10.0.to_radians()

// The roughest handling forces a crease about 8° past its stop. One that's this far past it is
// inside out, or has gone through itself.
const inside_out = 30.0.to_radians()

// Another browser may work out a crease's range a little differently.
const rounding = 1e-9

const pin_speed = 1.5
const still_speed = 0.002

// A hand that takes a corner toward `to`. A pointer can't say how deep to go, so the corner is free
// to move along `sight`, which has a length of 1.
pub data Pull { corner: Size, to: Point, sight: Point }

// How far the hand is ahead of a corner that's `at` some point, as seen along the line of sight.
pub fn Pull.lag_from(self, at: Point) -> Point { @to - at - @sight * @sight.dot(@to - at) }

// `home` is the shape as first folded, and `travel` is how far its creases can open from there.
// `grip` scales the hand's force, and `vigor` the creases'. `sag` is how far the pulled corner is
// behind the ground that the hand is holding, and is negative while the hand gives way.
// `layer_load` is as the last move left it.
pub type Rig {
  pub readonly paper: Paper,
  pub readonly home: List<Point>,
  pub readonly velocities: List<Point>,
  pub readonly springs: List<Spring>,
  pub readonly ribs: List<Rib>,
  pub readonly held: Size,
  pub readonly pin: Point,
  pub readonly pull: Pull? = none,
  pub readonly grip: F64 = 1.0,
  pub readonly vigor: F64 = 1.0,
  pub readonly sag: F64 = 0.0,
  pub readonly is_overturned: Bool = false,
  pub readonly settling: Settling = Settling(none),
  stroke: Stroke = Stroke(),
  taut_ticks: Size = 0,
  travel: F64,
  layer_load: F64 = 0.0,
  standing: Standing = Standing(),
}
  // The hand and the pin never have the same corner.
  claim if @pull is some(pull) { pull.corner != @held }
  claim @springs.size == @paper.tapes.size
  claim every method except [remove_tape, take_work_of] { keeps_tapes(old @paper, @paper) }

  // Any change starts the count toward rest again, so that a figure which has stopped answers it.
  claim every pub method except [pull_on, tick] { @settling.is_fresh() }

// Every crease has the same stiffness, resting angle and tape, and the same ones are being
// squeezed.
pub spec fn has_same_work(rig: Rig, other: Rig) -> Bool {
  identical(rig.paper.tapes, other.paper.tapes)
    and rig.springs.size == other.springs.size
    and every i, spring in rig.springs {
      spring.stiffness == other.springs[i].stiffness
        and identical(spring.pressed_to, other.springs[i].pressed_to)
        and spring.is_shutting() == other.springs[i].is_shutting()
    }
}

pub fn Rig.new(take paper: Paper, held: Size, travel: F64) -> Rig {
  home = copy paper.points
  springs = paper.tapes.map(_ => Spring {})
  (ribs, velocities) = (ribs_of(paper.pattern), home.map(_ => origin))
  Rig { paper, springs, ribs, velocities, held, pin: home[held], home, travel }
}

// This figure with work that comes from outside the page, in the shape that came with it. It's none
// if no folder could have left it so.
pub fn Rig.with_work(self, work: [Treatment], take shape: List<Point>, vigor: F64) -> Rig? {
  require not @is_taped()
  claim if result is some(rig) {
    identical(rig.work(), work) and not is_pierced(@paper.pattern, shape)
  }

  if not (weakest_vigor <= vigor <= 1.0) { return none }
  paper = try @paper.refolded(shape, work.map(treatment => treatment.taped_at()))
  if is_pierced(paper.pattern, paper.points) { return none }
  for crease, treatment in work {
    if not @swing_of(crease).has(paper.angle_of(crease), inside_out) { return none }
    if treatment.pressed_to is some(angle) and not @pressable(crease).has(angle, rounding) {
      return none
    }
  }

  springs = work.map(treatment => Spring {
    stiffness: treatment.stiffness,
    pressed_to: treatment.pressed_to,
    ticks_to_tape: if treatment.tape is :squeezing { most_ticks_to_shut } else { 0 },
  })

  // Only a pull could have kept the figure from its first shape, unless its work does.
  given = Rig { ..self, paper, springs, vigor }
  if given.is_kept_from_home() { given } else { Rig { ..self, springs } }
}

pub fn Rig.swing_of(self, crease: Size) -> Swing {
  hinges.swing_of(@paper.pattern.creases[crease].angle, @travel)
}

// The angles to which a crease can be pressed.
pub fn Rig.pressable(self, crease: Size) -> Swing {
  swing = @swing_of(crease)
  Swing { low: max(swing.low, -shut_angle), high: min(swing.high, shut_angle) }
}

// How far a crease has been opened from its resting angle. It's negative if it has been closed.
pub fn Rig.opening_of(self, number: Size) -> F64 {
  crease = @paper.pattern.creases[number]
  (@springs[number].resting_angle(crease) - @paper.angle_of(number)) * crease.angle.sign()
}

pub fn Rig.treatment_of(self, crease: Size) -> Treatment {
  Treatment.of(@springs[crease], @paper.tapes[crease])
}

// Every crease's stiffness, resting angle and tape.
pub fn Rig.work(self) -> List<Treatment> {
  claim result.size == @springs.size
  claim every i, treatment in result {
    treatment.stiffness == @springs[i].stiffness
      and identical(treatment.pressed_to, @springs[i].pressed_to)
      and identical(treatment.taped_at(), @paper.tapes[i])
      and (treatment.tape is :squeezing) == (@paper.tapes[i] is none and @springs[i].is_shutting())
  }

  List.filled_by(@springs.size, crease => @treatment_of(crease))
}

pub fn Rig.has_work(self) -> Bool { @work().any(treatment => not treatment.is_plain()) }

pub fn Rig.stiffen(edit self, crease: Size, stiffness: Stiffness) {
  claim identical(@paper, old @paper)

  @springs[crease].stiffness = stiffness
  @stir()
}

// Gives a crease a new resting angle. Under a tape, that only shows once the tape is removed.
pub fn Rig.press(edit self, crease: Size, angle: F64) {
  claim identical(@paper, old @paper)

  range = @pressable(crease)
  @springs[crease].pressed_to = angle.clamp(range.low, range.high)
  @stir()
}

pub fn Rig.unpress(edit self, crease: Size) {
  claim identical(@paper, old @paper)

  @springs[crease].pressed_to = none
  @stir()
}

// Undoes any stiffening and pressing.
pub fn Rig.relax(edit self, crease: Size) {
  claim identical(@paper, old @paper)

  @springs[crease].stiffness = 1
  @springs[crease].pressed_to = none
  @stir()
}

pub fn Rig.tape(edit self, crease: Size) {
  claim adds_tape(old @paper, @paper, crease)

  @springs[crease].ticks_to_tape = 0
  @paper.tape(crease)
  @stir()
}

// Squeezes a crease as far shut as the rest of the figure lets it go, and then tapes it there.
pub fn Rig.tape_shut(edit self, crease: Size) {
  claim identical(@paper, old @paper)
  claim crease < @springs.size
    and (@paper.tapes[crease] is not none or 0 < @springs[crease].ticks_to_tape <= 2 * 60)

  if @paper.tapes[crease] is none {
    @springs[crease].ticks_to_tape = most_ticks_to_shut
    @loosen_grip()
  }

  @stir()
}

pub fn Rig.remove_tape(edit self, crease: Size) {
  claim removes_tape(old @paper, @paper, crease) and not @springs[crease].is_shutting()

  @springs[crease].ticks_to_tape = 0
  @paper.remove_tape(crease)
  @stir()
}

// Brings back the work of another rig of the same figure, and leaves the pin and the pull alone.
// The shape comes too, and so does what was known of its load, or the hand would count that as its
// own and ease off to nothing.
pub fn Rig.take_work_of(edit self, other: Rig) {
  claim has_same_work(self, other) and identical(@work(), other.work())
  claim @held == old @held and identical(@pin, old @pin) and identical(@pull, old @pull)

  velocities = other.velocities.map(_ => origin)
  self = Rig { ..other, velocities, held: @held, pin: @pin, pull: @pull }
  for edit spring in @springs {
    if spring.is_shutting() { spring.ticks_to_tape = most_ticks_to_shut }
  }

  // The pin may have been in another corner then. Only rounding could make the paper refuse this.
  way = @pin - @paper.points[@held]
  _ = @paper.move_to(@paper.points.map(at => at + way))
  @loosen_grip()
  @stir()
}

// Moves the pin to another corner, and lets go of any pull.
pub fn Rig.hold(edit self, corner: Size) {
  claim identical(@paper, old @paper)

  @let_go()
  @held = corner
  @pin = @paper.points[corner]
}

// Starts a pull, or moves the hand. The corner that's held can't be pulled. A key's pull
// drifts along with its corner, so it says how far the hand has moved `by` itself.
pub fn Rig.pull_on(edit self, pull: Pull, by: Point? = none) {
  claim identical(@paper, old @paper)

  // Giving the same pull again changes nothing, so it can't put off the figure's rest.
  spec is_new = pull.corner != old @held and pull != old @pull
  claim if not is_new { identical(self, old self) }

  // Any other leaves it at least a second to follow. Only a tremor doesn't start the count afresh.
  claim if is_new {
    identical(@pull, some(pull))
      and @settling.ticks <= 60
      and (@settling.is_fresh() or (old @settling).is_within_a_tremor(pull))
  }

  if pull.corner == @held or pull == @pull { return }
  if @pull is some(last) and @stroke.follow(by else pull.lag_from(last.to)) { @take_up_sag() }
  @pull = pull
  @settling.follow(pull)
}

pub fn Rig.let_go(edit self) {
  claim identical(@paper, old @paper)

  @pull = none
  @loosen_grip()
  @stir()
}

fn Rig.loosen_grip(edit self) {
  @grip = 1.0
  @sag = 0.0
  @taut_ticks = 0
}

// The pull that the paper feels. The hand goes slack while a crease is being squeezed shut, or the
// tape would go on wherever the two had fought to a stop.
pub fn Rig.felt_pull(self) -> Pull? {
  if @is_shutting() { none } else { @pull }
}

// Whatever changes the forces on the figure has to call this, or the figure may not answer.
fn Rig.stir(edit self) {
  @settling = Settling(@pull)
  @stroke = Stroke()
  @take_up_sag()
}

// The grip may have dwindled while the brace held the corner, and would be slow to build up again.
// So a new stroke begins with the force that the two had together.
fn Rig.take_up_sag(edit self) {
  @grip = min(@grip + grip_per_sag * max(@sag, 0.0), strongest_grip)
  @sag = 0.0
}

// How much the creases resist turning quickly during a pull. Paper that's under load then snaps
// without overshooting, and a firm hand that moves in jerks doesn't shake the light flaps.
pub fn Rig.crease_drag(self) -> F64 {
  if @felt_pull() is none { return 0.0 }
  load = @load().total()
  loaded_drag * load * load + gripped_drag * @grip / strongest_grip
}

// Whether the hand wants to go farther than the paper will.
pub fn Rig.is_taut(self) -> Bool { @taut_ticks > 0 }

// It takes less to stay taut than to become so, or the caption would flicker at the line.
fn Rig.is_held_back(self) -> Bool {
  pull = @felt_pull() else return false
  (lag_share, load_share) = if @is_taut() { (0.25, 0.6) } else { (0.5, 0.8) }
  pull.lag_from(@paper.points[pull.corner]).length() > lag_share * hand_lead
    and (@load().added() > load_share * hand_load or @has_eased())
}

// Whether the hand has stopped feeling for a harder pull.
fn Rig.has_eased(self) -> Bool { @settling.has_eased or @stroke.has_rebounded }

// Whether another tick would change nothing that shows.
pub fn Rig.is_still(self) -> Bool {
  @top_speed() * @settling.pace() < still_speed and not @is_shutting()
}

pub fn Rig.tick(edit self) {
  // A squeeze ends in a tape by the time that its count runs out, and no other crease is taped.
  claim every i, spring in old @springs {
    i < @springs.size
      and @springs[i].ticks_to_tape <= max(spring.ticks_to_tape - 1, 0)
      and if spring.is_shutting() and not @springs[i].is_shutting() {
        @paper.tapes[i] is not none or not @paper.angle_of(i).is_finite()
      } else {
        identical(@paper.tapes[i], (old @paper.tapes)[i])
      }
  }

  // While a pull is left alone, its ticks are counted, and after three seconds nothing moves.
  claim identical(@pull, old @pull)
  claim if @pull is not none { @settling.ticks == old @settling.ticks + 1 }
  claim if @settling.ticks >= 3 * 60 { identical(@paper.points, old @paper.points) }

  // For two seconds after a change, every tick tries to move it.
  claim @settling.ticks <= old @settling.ticks + 1
  claim if @settling.ticks <= 2 * 60 { Rig.move called }

  if @is_kept_from_home() { @settling.count_tick() }
  if not @settling.has_stopped() { @move() }
  @taut_ticks = if @is_held_back() { ticks_to_slacken } else { max(@taut_ticks - 1, 0) }
  for crease in 0..@springs.size {
    if not @springs[crease].is_shutting() { continue }
    @springs[crease].ticks_to_tape -= 1
    if @is_squeezed_enough(crease) { @springs[crease].ticks_to_tape = 0 }
    if not @springs[crease].is_shutting() { @paper.tape(crease) }
  }
}

fn Rig.is_squeezed_enough(self, crease: Size) -> Bool {
  most_ticks_to_shut - @springs[crease].ticks_to_tape >= least_ticks_to_shut
    and (@paper.angle_of(crease).abs() >= nearly_shut
      or @closing_speed(crease) < least_closing_speed)
}

// In radians a second. It's negative while the crease opens.
fn Rig.closing_speed(self, number: Size) -> F64 {
  crease = @paper.pattern.creases[number]
  levers = levers_of(crease.hinge, @paper.points)
  levers.sum(lever => lever.direction.dot(@velocities[lever.corner])) * crease.angle.sign()
}

// Whether anything keeps the figure from its first shape. If not, it's never cut short on its way
// back there.
fn Rig.is_kept_from_home(self) -> Bool {
  @pull is not none or @is_taped() or @is_pressed() or @is_shutting()
}

pub fn Rig.is_taped(self) -> Bool { @paper.tapes.any(tape => tape is not none) }

fn Rig.is_pressed(self) -> Bool { @springs.any(spring => spring.pressed_to is not none) }

fn Rig.is_shutting(self) -> Bool { @springs.any(spring => spring.is_shutting()) }

// If the paper refuses a move, a shorter one is tried.
fn Rig.move(edit self) {
  claim identical(@paper.tapes, old @paper.tapes) and identical(@springs, old @springs)
  claim identical(@pull, old @pull) and @settling.ticks == old @settling.ticks

  upright = uprightness(@home, @paper.points)
  @is_overturned = upright < 0.0 or (@is_overturned and (upright < righted or @is_taut()))
  contacts = contacts_within(longest_move, @paper.pattern, @paper.points)
  var seconds = min(tick_seconds, 0.7 * longest_move / @top_speed()) * @settling.pace()
  for _ in 0..4 {
    if @try_move(contacts, seconds) {
      @return_pin(seconds)
      if @is_hand_light() { @standing = @load().as_standing() }
      load = @load()
      @feel_corner(load.added(), seconds)
      @scale_forces((hand_load / load.added()).sqrt().clamp(0.7, 1.15), @vigor_change(load))
      return
    }

    for edit velocity in @velocities { velocity *= 0.3 }
    seconds /= 3.0
  }

  @sag /= 2.0
  @scale_forces(0.5, 0.7)
}

fn Rig.try_move(edit self, contacts: [Contact], seconds: F64) -> Bool {
  points = propose(self, contacts, seconds)
  moves = List.filled_by(points.size, i => points[i] - @paper.points[i])
  if moves.any(move => move.length() > longest_move) { return false }
  if contacts.any(contact => is_breached(contact, points)) { return false }
  if is_pierced(@paper.pattern, points) or not @paper.move_to(points) { return false }
  @velocities = moves.map(move => move / seconds)
  @layer_load =
    contacts.map(contact => 1.0 - contact.gap_in(@paper.points) / thickness).max() else 0.0
  true
}

fn is_breached(contact: Contact, points: [Point]) -> Bool {
  contact.gap_in(points) <= min(0.9 * contact.gap, least_gap * thickness)
}

// A pin that's put in while the figure is pulled aside carries it back to the middle of the stage.
fn Rig.return_pin(edit self, seconds: F64) {
  way = @home[@held] - @pin
  @pin += way * min(1.0, pin_speed * seconds / way.length())
}

// Notes the ground that the pulled corner gained or lost in the tick that it has just taken.
fn Rig.feel_corner(edit self, load: F64, seconds: F64) {
  pull = @felt_pull() else return
  lag = pull.lag_from(@paper.points[pull.corner])
  gain = lag.normalize_or_zero().dot(@velocities[pull.corner]) * seconds
  given = giving_speed * max(0.0, load - hand_load) * seconds
  @sag = (@sag - gain).clamp(0.0, lag.length()) - given
  if load > hand_load { @stroke.note_overload() }
  @stroke.note_tick(gain, lag.length(), load < slack_load)
}

// Whether there's no pull, or one that's too gentle to load the paper.
fn Rig.is_hand_light(self) -> Bool {
  pull = @felt_pull() else return true
  lead = min(1.0, pull.lag_from(@paper.points[pull.corner]).length() / hand_lead)
  @grip * lead + grip_per_sag * max(@sag, 0.0) < light_grip
}

// By what factor the creases ease off or recover after a tick.
fn Rig.vigor_change(self, load: Load) -> F64 {
  is_light = @is_hand_light()

  // Creases that have eased off during a pull stay so until the hand has room to pull again. With
  // one pressed they wait for a light hand too, or it would take up whatever room the pull made.
  must_wait =
    @felt_pull() is not none and (load.total() > hand_load or (@is_pressed() and not is_light))

  // They ease off under their own load, but don't go limp under the hand's share on top of it.
  felt = if is_light { load.total() } else { load.added() }
  (spring_load / felt).clamp(0.7, if must_wait { 1.0 } else { 1.1 })
}

fn Rig.scale_forces(edit self, hand: F64, springs: F64) {
  is_pulling = @felt_pull() is not none

  // A squeeze ends by itself, and the hand has yet to feel for its pull afterward.
  if (springs < 1.0 and not @is_shutting()) or (hand < 1.0 and is_pulling) { @settling.ease() }
  most_grip = if @has_eased() { @grip } else { strongest_grip }
  most_vigor = if @settling.has_eased { @vigor } else { 1.0 }
  if is_pulling { @grip = (@grip * hand).clamp(weakest_grip, most_grip) }
  @vigor = (@vigor * springs).clamp(weakest_vigor, most_vigor)
}

pub fn Rig.load(self) -> Load {
  Load.of(@paper, @layer_load, if @is_taped() or @is_pressed() { @standing } else { none })
}

fn Rig.top_speed(self) -> F64 {
  @velocities.map(velocity => velocity.length()).max() else 0.0
}
