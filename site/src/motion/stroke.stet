// One stroke of the hand, which lasts for as long as the hand goes on in one direction.
//
// Where the paper snaps from one shape to another, easing off lets it snap back, and pulling harder
// snaps it again. So once it has rebounded, the hand pulls no harder for the rest of the stroke,
// unless the corner makes up the ground that it lost.
import ../geometry { Point, origin }

// The hand's direction is judged over about ten pixels, so that a wobble doesn't count as a turn.
const stride_length = 0.025
const sharpest_turn = 45.0.to_radians()

// A corner that falls back no farther than this, which is about two pixels, hasn't rebounded.
const least_rebound = 0.005

// The hand has gone `way` in whole strides, and `stride` since. From when the paper is first
// overloaded, `lost` is how far the corner has fallen back from the farthest that it has been.
pub type Stroke {
  way: Point = origin,
  stride: Point = origin,
  lost: F64? = none,
  pub readonly has_rebounded: Bool = false,
}

pub fn Stroke.new() -> Stroke { Stroke {} }

// A hand that comes back or turns aside begins a new stroke. Returns whether it has.
pub fn Stroke.follow(edit self, move: Point) -> Bool {
  @stride += move
  if @stride.length() < stride_length { return false }
  if @way.dot(@stride) < sharpest_turn.cos() * @way.length() * @stride.length() {
    self = Stroke { way: @stride }
    return true
  }

  @way += @stride
  @stride = origin
  false
}

pub fn Stroke.note_overload(edit self) {
  if @lost is none { @lost = 0.0 }
}

// Notes a tick that took the corner `gain` toward the hand, and left it `lag` behind. The paper has
// rebounded if the corner has lost ground, though there's stretch to spare.
pub fn Stroke.note_tick(edit self, gain: F64, lag: F64, has_slack: Bool) {
  lost_before = @lost else return
  lost = (lost_before - gain).clamp(0.0, lag)
  @lost = lost
  @has_rebounded = lost > 0.0 and (@has_rebounded or (has_slack and lost > least_rebound))
}
