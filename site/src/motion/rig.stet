// A figure in motion: its paper, the pin that holds one corner and the hand that pulls another.
import ../geometry { Point, origin }
import ../paper { Paper, stretch_limit }
import ./contacts { Contact, contacts_within, thickness }
import ./forces { hand_lead, propose }
import ./hinges { Swing }

pub const step_seconds = 1.0 / 60.0

// No corner goes farther than this in one step. Time slows down for a figure that's about to.
const longest_step = 0.1

// The hand pulls just hard enough to use this share of what the paper can take. The rest is a
// margin, so that a pull comes to a smooth stop, and isn't refused outright.
const hand_load = 0.5
const weakest_grip = 0.01
const strongest_grip = 100.0

const pin_speed = 1.5

// A hand that takes a corner toward `to`. A pointer can't say how deep to go, so the corner is free
// to move along `sight`, which has a length of 1.
pub data Pull { corner: Size, to: Point, sight: Point }

// How far the hand is ahead of a corner that's `at` some point, as seen along the line of sight.
pub fn Pull.lag_from(self, at: Point) -> Point { @to - at - @sight * @sight.dot(@to - at) }

// `home` is the shape as first folded, and `travel` is how far its creases can open from there.
// `squeeze` is the largest share of the paper's thickness by which two layers are pressed together.
pub type Rig {
  pub readonly paper: Paper,
  pub readonly home: List<Point>,
  pub readonly velocities: List<Point>,
  pub readonly held: Size,
  pub readonly pin: Point,
  pub readonly pull: Pull? = none,
  pub readonly grip: F64 = 1.0,
  travel: F64,
  squeeze: F64 = 0.0,
}
  // The hand and the pin never have the same corner.
  claim if @pull is some(pull) { pull.corner != @held }

pub fn Rig.new(take paper: Paper, held: Size, travel: F64) -> Rig {
  home = copy paper.points
  Rig { paper, velocities: home.map(_ => origin), held, pin: home[held], home, travel }
}

pub fn Rig.swing_of(self, crease: Size) -> Swing {
  hinges.swing_of(@paper.pattern.creases[crease].angle, @travel)
}

// Moves the pin to another corner, and lets go of any pull.
pub fn Rig.hold(edit self, corner: Size) {
  claim identical(@paper, old @paper)

  @let_go()
  @held = corner
  @pin = @paper.points[corner]
}

// Starts a pull, or moves the hand. The corner that's held can't be pulled.
pub fn Rig.pull_on(edit self, pull: Pull) {
  claim identical(@paper, old @paper)

  if pull.corner != @held { @pull = pull }
}

pub fn Rig.let_go(edit self) {
  claim identical(@paper, old @paper)

  @pull = none
  @grip = 1.0
}

// Whether the hand wants to go farther than the paper will.
pub fn Rig.is_taut(self) -> Bool {
  pull = @pull else return false
  pull.lag_from(@paper.points[pull.corner]).length() > hand_lead / 2.0 and @load() > 0.8 * hand_load
}

// Moves everything on by one step. If the paper refuses the move, a shorter one is tried.
pub fn Rig.step(edit self) {
  claim identical(@paper.tapes, old @paper.tapes)

  @return_pin()
  contacts = contacts_within(longest_step, @paper.pattern, @paper.points)
  var seconds = min(step_seconds, 0.7 * longest_step / @top_speed())
  for _ in 0..4 {
    if @try_step(contacts, seconds) {
      @adjust_grip((hand_load / @load()).sqrt().clamp(0.7, 1.15))
      return
    }

    for edit velocity in @velocities { velocity *= 0.3 }
    seconds /= 3.0
  }

  @adjust_grip(0.5)
}

fn Rig.try_step(edit self, contacts: [Contact], seconds: F64) -> Bool {
  points = propose(self, contacts, seconds)
  moves = List.filled_by(points.size, i => points[i] - @paper.points[i])
  if moves.any(move => move.length() > longest_step) { return false }
  if contacts.any(contact => is_breached(contact, points)) { return false }
  if not @paper.move_to(points) { return false }
  @velocities = moves.map(move => move / seconds)
  @squeeze = contacts.map(contact => 1.0 - contact.gap_in(@paper.points) / thickness).max() else 0.0
  true
}

fn is_breached(contact: Contact, points: [Point]) -> Bool {
  contact.gap_in(points) <= min(0.9 * contact.gap, 0.1 * thickness)
}

// A pin that's put in while the figure is pulled aside carries it back to the middle of the stage.
fn Rig.return_pin(edit self) {
  way = @home[@held] - @pin
  @pin += way * min(1.0, pin_speed * step_seconds / way.length())
}

fn Rig.adjust_grip(edit self, factor: F64) {
  if @pull is not none { @grip = (@grip * factor).clamp(weakest_grip, strongest_grip) }
}

// The share that's in use of what the paper can take.
fn Rig.load(self) -> F64 { max(@paper.stretch() / stretch_limit, @squeeze) }

fn Rig.top_speed(self) -> F64 {
  @velocities.map(velocity => velocity.length()).max() else 0.0
}
