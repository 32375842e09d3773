// How a figure comes to rest, once nothing more is being done to it.
//
// The hand and the creases feel for the force that the paper will just take, by pushing harder and
// easing off. Where the paper snaps from one shape to another there's no such force, and they'd
// drive it to and fro for ever. So after a second, the next time that they ease off is for good.
//
// That leaves nothing to drive the figure, but it may still be creeping toward its last shape, or
// about to slip into it. So just before three seconds are up, its time slows to a stop.
import ./rig { Pull }

const ticks_to_search = 60
const ticks_to_slow = 135
const ticks_to_stop = 170

// A hand that strays no farther than this, which is about two pixels, is only trembling.
const tremor = 0.006

// `ticks` have been taken since the last change, which left the hand at `pull`. `has_eased` says
// that the forces have eased off for good.
pub type Settling {
  pull: Pull?,
  pub readonly ticks: Size = 0,
  pub readonly has_eased: Bool = false,
}

pub fn Settling.new(pull: Pull?) -> Settling { Settling { pull } }

pub spec fn Settling.is_fresh(self) -> Bool { @ticks == 0 and not @has_eased }

// Whether the hand has the same corner as at the last change, and is within about two pixels of
// where it was then.
pub spec fn Settling.is_within_a_tremor(self, pull: Pull) -> Bool {
  @pull is some(first) and first.corner == pull.corner and pull.lag_from(first.to).length() <= 0.006
}

pub fn Settling.has_stopped(self) -> Bool { @ticks >= ticks_to_stop }

// How fast time passes for the figure, from 1 down to 0.
pub fn Settling.pace(self) -> F64 {
  claim if @ticks <= 2 * 60 { result == 1.0 }

  (F64(ticks_to_stop - @ticks) / F64(ticks_to_stop - ticks_to_slow)).clamp(0.0, 1.0)
}

pub fn Settling.count_tick(edit self) { @ticks += 1 }

// The figure follows even a tremor, but that doesn't set the forces searching again.
pub fn Settling.follow(edit self, pull: Pull) {
  is_tremor = @pull is some(first)
    and first.corner == pull.corner
    and pull.lag_from(first.to).length() <= tremor
  if is_tremor { @ticks = min(@ticks, ticks_to_search) } else { self = Settling(pull) }
}

// Notes that the paper was overloaded.
pub fn Settling.ease(edit self) {
  if @ticks > ticks_to_search { @has_eased = true }
}
