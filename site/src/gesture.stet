// What the pointers on the stage are doing while none of them has hold of a corner or the pin.
import browser
import extra/gestures { Motion, Pointers }
import ./bench { Aim }
import ./figure { Figure }
import ./geometry { Spot, spot }
import ./studio

// Once a finger has moved this many pixels, a second one no longer makes a pinch.
const least_drag = 10.0

// Two fingers anywhere on the page are a pinch. One that's dragging a corner or the pin doesn't
// count, which leaves the other hand free for the sliders.
pub fn is_pinch(event: TouchEvent) -> Bool {
  event.touches.size > if studio.bench.pointer() is none { 1 } else { 2 }
}

pub fn place_of(event: PointerEvent) -> Spot { spot(event.x, event.y) }

// A finger that has landed on a figure, and what it was aimed at then.
pub data Landing { pointer: Int, at: Spot, figure: Figure, aim: Aim }

// Pointers that are `turning` turn the figure or zoom in on it. A finger that has `landed` does
// nothing until it drags or is lifted, since it may be the first of a pinch. Its `trail` is kept so
// that a pinch can go on from there.
pub type Gesture = turning(Pointers) | landed(Landing, trail: Pointers)

pub fn Gesture.new() -> Gesture { :turning(Pointers.new()) }

pub fn Gesture.is_idle(self) -> Bool { self is :turning(pointers) and pointers.count() == 0 }

pub fn Gesture.land(event: PointerEvent, figure: Figure, aim: Aim) -> Gesture {
  var trail = Pointers.new()
  trail.press(event)
  :landed(Landing { pointer: event.id, at: place_of(event), figure, aim }, trail)
}

// It's none unless the event is from the finger that has landed.
pub fn Gesture.landing_of(self, event: PointerEvent) -> Landing? {
  if self is :landed(landing, _) and landing.pointer == event.id { landing } else { none }
}

pub fn Landing.has_dragged(self, event: PointerEvent) -> Bool {
  (place_of(event) - @at).length() >= least_drag
}

// From now on, a finger that had landed acts as it would beside the figure.
pub fn Gesture.end_landing(edit self) {
  if self is :landed(_, trail) { self = :turning(trail) }
}

pub fn Gesture.press(edit self, event: PointerEvent) {
  @end_landing()
  if edit self is :turning(pointers) { pointers.press(event) }
}

// Returns how to turn and zoom the figure.
pub fn Gesture.move(edit self, event: PointerEvent) -> Motion? {
  match edit self {
    :turning(pointers) => pointers.move(event)
    :landed(_, trail) => {
      _ = trail.move(event)
      none
    }
  }
}

pub fn Gesture.lift(edit self, event: PointerEvent) {
  if edit self is :turning(pointers) { pointers.lift(event) }
}

pub fn Gesture.cancel(edit self, event: PointerEvent) {
  @end_landing()
  if edit self is :turning(pointers) { pointers.cancel(event) }
}
