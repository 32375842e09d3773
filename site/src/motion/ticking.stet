// One tick of a figure's motion. The solver proposes a move, the paper takes or refuses it, the
// hand and the creases answer that, and any squeeze that's done ends in a tape.
part of rig

pub const tick_seconds = 1.0 / 60.0

// The claims about rest count 60 ticks to a second.
claim 60.0 * tick_seconds == 1.0

// No corner goes farther than this in one tick. Time slows down for a figure that's about to, until
// its fastest corner would go a share of that, which leaves it room to speed up.
const longest_move = 0.1
const planned_share = 0.7

// A move that's refused is tried again over a shorter time. The corners lose most of their speed
// too, or it would carry them the same way again.
const most_tries = 4
const retry_shortening = 3.0
const retry_speed_share = 0.3

// Layers that start within the least gap keep this share of theirs, so that they can still shift.
const kept_gap_share = 0.9

// A lean can't be measured past a quarter turn, since upside down looks the same as upright, so the
// pin rights an overturned figure in another way. It keeps to that until the figure is this
// upright, because changing from one way to the other gives the figure a kick. For the same
// reason, it doesn't change back while the paper is taut.
const righted = 0.5

// Time slows down for a figure that moves fast, so a count of ticks can't say when a squeeze is
// done. Between these two counts, it ends once the crease is nearly shut or has stopped closing.
const least_ticks_to_shut = 45
const most_ticks_to_shut = 120
const nearly_shut = 172.0.to_radians()
const least_closing_speed = 10.0.to_radians()

const pin_speed = 1.5
const still_speed = 0.002

// Whether another tick would change nothing that shows.
pub fn Rig.is_still(self) -> Bool {
  @top_speed() * @settling.pace() < still_speed and not @is_shutting()
}

pub fn Rig.tick(edit self) {
  // A squeeze ends in a tape by the time that its count runs out, and no other crease is taped.
  claim every i, spring in old @springs {
    i < @springs.size
      and @springs[i].ticks_to_tape <= max(spring.ticks_to_tape - 1, 0)
      and if spring.is_shutting() and not @springs[i].is_shutting() {
        @paper.tapes[i] is not none or not @paper.angle_of(i).is_finite()
      } else {
        identical(@paper.tapes[i], (old @paper.tapes)[i])
      }
  }

  // While a pull is left alone, its ticks are counted, and after three seconds nothing moves.
  claim identical(@pull, old @pull)
  claim if @pull is not none { @settling.ticks == old @settling.ticks + 1 }
  claim if @settling.ticks >= 3 * 60 { identical(@paper.points, old @paper.points) }

  // For two seconds after a change, every tick tries to move it.
  claim @settling.ticks <= old @settling.ticks + 1
  claim if @settling.ticks <= 2 * 60 { Rig.move called }

  if @is_kept_from_home() { @settling.count_tick() }
  if not @settling.has_stopped() { @move() }
  is_held_back = @chase() is some(chase) and @effort.is_held_back(chase, @load(), @settling)
  @effort.count_tick(is_held_back)
  for crease in 0..@springs.size {
    if not @springs[crease].is_shutting() { continue }
    @springs[crease].ticks_to_tape -= 1
    if @is_squeezed_enough(crease) { @springs[crease].ticks_to_tape = 0 }
    if not @springs[crease].is_shutting() { @paper.tape(crease) }
  }
}

fn Rig.is_squeezed_enough(self, crease: Size) -> Bool {
  most_ticks_to_shut - @springs[crease].ticks_to_tape >= least_ticks_to_shut
    and (@paper.angle_of(crease).abs() >= nearly_shut
      or @closing_speed(crease) < least_closing_speed)
}

// In radians a second. It's negative while the crease opens.
fn Rig.closing_speed(self, number: Size) -> F64 {
  crease = @paper.pattern.creases[number]
  levers = levers_of(crease.hinge, @paper.points)
  levers.sum(lever => lever.direction.dot(@velocities[lever.corner])) * crease.angle.sign()
}

fn Rig.move(edit self) {
  claim identical(@paper.tapes, old @paper.tapes) and identical(@springs, old @springs)
  claim identical(@pull, old @pull) and @settling.ticks == old @settling.ticks

  upright = uprightness(@home, @paper.points)
  @is_overturned = upright < 0.0 or (@is_overturned and (upright < righted or @is_taut()))
  contacts = contacts_within(longest_move, @paper.pattern, @paper.points)
  var seconds = min(tick_seconds, planned_share * longest_move / @top_speed()) * @settling.pace()
  for _ in 0..most_tries {
    if @try_move(contacts, seconds) {
      @return_pin(seconds)
      if @effort.is_light(@chase()) { @standing = @load().as_standing() }
      @effort.follow_move(@feel(), seconds, edit @settling)
      return
    }

    for edit velocity in @velocities { velocity *= retry_speed_share }
    seconds /= retry_shortening
  }

  @effort.follow_refusal(@feel(), edit @settling)
}

fn Rig.try_move(edit self, contacts: [Contact], seconds: F64) -> Bool {
  points = propose(self, contacts, seconds)
  moves = List.filled_by(points.size, i => points[i] - @paper.points[i])
  if moves.any(move => move.length() > longest_move) { return false }
  if contacts.any(contact => is_breached(contact, points)) { return false }
  if is_pierced(@paper.pattern, points) or not @paper.move_to(points) { return false }
  @velocities = moves.map(move => move / seconds)
  @layer_load =
    contacts.map(contact => 1.0 - contact.gap_in(@paper.points) / thickness).max() else 0.0
  true
}

fn is_breached(contact: Contact, points: [Point]) -> Bool {
  contact.gap_in(points) <= min(kept_gap_share * contact.gap, least_gap * thickness)
}

// A pin that's put in while the figure is pulled aside carries it back to the middle of the stage.
fn Rig.return_pin(edit self, seconds: F64) {
  way = @home[@held] - @pin
  @pin += way * min(1.0, pin_speed * seconds / way.length())
}

fn Rig.feel(self) -> Feel {
  Feel { load: @load(), chase: @chase(), is_pressed: @is_pressed(), is_shutting: @is_shutting() }
}

fn Rig.top_speed(self) -> F64 {
  @velocities.map(velocity => velocity.length()).max() else 0.0
}
