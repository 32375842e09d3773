// All that a folder has done to one crease. A figure's work is one of these for each of its
// creases.
import bytes { Bytes }
import ./spring { Spring, Stiffness }

pub type Tape = off | squeezing | on(angle: F64)
Tape is Bytes

pub data Treatment { stiffness: Stiffness = 1, pressed_to: F64? = none, tape: Tape = :off }
Treatment is Bytes

pub fn Treatment.of(spring: Spring, taped_at: F64?) -> Treatment {
  tape: Tape = match taped_at {
    some(angle) => :on(angle)
    none => if spring.is_shutting() { :squeezing } else { :off }
  }

  Treatment { stiffness: spring.stiffness, pressed_to: spring.pressed_to, tape }
}

pub fn Treatment.is_plain(self) -> Bool { self == Treatment {} }

pub fn Treatment.taped_at(self) -> F64? {
  if @tape is :on(angle) { angle } else { none }
}
