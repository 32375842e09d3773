// A slider that a finger can scroll or pinch from. The browser moves a slider as soon as a finger
// lands on it, so that value is held back until the finger has slid along the track, or is lifted.
import browser
import ./geometry { Spot, spot }
import ./gesture { is_pinch }

// By the time that a finger has gone this many pixels, a browser has chosen whether to scroll.
const least_slide = 16.0

// What becomes of the browser's moves. They're `taken` if no finger is down, or if it's sliding.
type Moves = taken | held_back(start: Spot, value: Int?) | refused

fn place_of(event: TouchEvent) -> Spot {
  spot(event.changed_touches[0].client_x, event.changed_touches[0].client_y)
}

pub view Slider(setting: Int, low: Int, high: Int, on.set: Int, ...input) {
  var moves = Moves.taken
  live shown = if @moves is :held_back(_, some(value)) { value } else { setting }

  fn hear(value: Int) {
    match @moves {
      :taken => on.set(value)
      :held_back(start, _) => @moves = :held_back(start, value)
      :refused => return
    }
  }

  fn accept() {
    held = replace(edit @moves, :taken)
    if held is :held_back(_, some(value)) { on.set(value) }
  }

  fn refuse() {
    if @moves is :held_back(..) { @moves = :refused }
  }

  fn follow(at: Spot) {
    :held_back(start, _) = @moves else return
    way = at - start
    if way.x.abs() >= least_slide and way.x.abs() > way.y.abs() { accept() }
  }

  // These come before the browser moves the slider, and go on after it has begun to scroll.
  fn listen(element: HTMLInputElement) {
    element.on_touchstart(event => @moves = :held_back(place_of(event), none), passive: true)
    document.on_touchstart(event => if is_pinch(event) { refuse() }, passive: true)
    element.on_touchmove(event => follow(place_of(event)), passive: true)
    element.on_touchend(_ => accept())
    element.on_touchcancel(_ => @moves = :taken)
  }

  <input
    type="range"
    min={low}
    max={high}
    value={@shown}
    on.mount={listen(element)}
    on.input={hear(value)}
    on.pointercancel={refuse()}
    ...
  />
}
