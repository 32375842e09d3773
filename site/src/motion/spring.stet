// What a folder has done to one crease, apart from taping it, and the spring that comes of that.
import ../pattern { Crease }

// How many times as stiff as a plain crease.
pub type Stiffness = Int where 1 <= it <= 100

// A crease that's pressed by hand is set more sharply than the rest. Otherwise its dozens of
// neighbors would outvote it, and pressing would hardly show.
const pressed_firmness = 100.0

// A crease is squeezed this hard, toward this angle, before it's taped shut.
const shutting_firmness = 1_000.0
pub const shut_angle = 176.0.to_radians()

// While the crease is being squeezed shut, it's taped within `ticks_to_tape`.
pub data Spring { stiffness: Stiffness = 1, pressed_to: F64? = none, ticks_to_tape: Size = 0 }

pub fn Spring.is_shutting(self) -> Bool { @ticks_to_tape > 0 }

pub fn Spring.resting_angle(self, crease: Crease) -> F64 { @pressed_to else crease.angle }

// The angle that the spring is pushing toward.
pub fn Spring.goal(self, crease: Crease) -> F64 {
  if @is_shutting() { shut_angle.copysign(crease.angle) } else { @resting_angle(crease) }
}

pub fn Spring.firmness(self) -> F64 {
  if @is_shutting() { return shutting_firmness }
  F64(@stiffness) * (if @pressed_to is none { 1.0 } else { pressed_firmness })
}
