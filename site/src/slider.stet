// A crease's slider, and where each of its steps begins and ends. A step is one drag or tap, or a
// run of keys with no pause of a second.
//
// A finger can scroll or pinch from it too. The browser moves a slider as soon as a finger lands on
// it, so that value is held back until the finger has slid along the track, or is lifted.
import browser
import ./geometry { Spot, spot }
import ./gesture { is_pinch }
import ./studio

// By the time that a finger has gone this many pixels, a browser has chosen whether to scroll.
const least_slide = 16.0

const slider_keys = [
  "ArrowLeft", "ArrowRight", "ArrowUp", "ArrowDown", "PageUp", "PageDown", "Home", "End",
]

// When a key last moved a slider, or tried to. It's none once a pointer has taken one.
var last_key: MonotonicTime? = none

// What becomes of the browser's moves. They're `taken` if no finger is down, or if it's sliding.
type Moves = taken | held_back(start: Spot, value: Int?) | refused

fn is_in_run_of_keys() -> Bool { @last_key is some(time) and Clock.monotonic() - time < 1s }

fn end_step() { studio.change(it => it.end_slide()) }

// The browser reports a change at the end of a drag, but also after each key.
fn end_step_unless_keyed() {
  if not is_in_run_of_keys() { end_step() }
}

fn press_key(event: KeyEvent) {
  if not slider_keys.has(event.key) { return }
  end_step_unless_keyed()
  @last_key = Clock.monotonic()
}

fn take_slider() {
  @last_key = none
  end_step()
}

fn place_of(event: TouchEvent) -> Spot {
  spot(event.changed_touches[0].client_x, event.changed_touches[0].client_y)
}

pub view Slider(
  id: Literal,
  label: Str,
  unit: Str,
  low: Int,
  high: Int,
  setting: Int,
  on.set: Int,
) {
  var moves = Moves.taken
  live shown = if @moves is :held_back(_, some(value)) { value } else { setting }

  fn hear(value: Int) {
    match @moves {
      :taken => on.set(value)
      :held_back(start, _) => @moves = :held_back(start, value)
      :refused => return
    }
  }

  fn accept() {
    held = replace(edit @moves, :taken)
    if held is :held_back(_, some(value)) { on.set(value) }
  }

  fn refuse() {
    if @moves is :held_back(..) { @moves = :refused }
  }

  fn follow(at: Spot) {
    :held_back(start, _) = @moves else return
    way = at - start
    if way.x.abs() >= least_slide and way.x.abs() > way.y.abs() { accept() }
  }

  // These come before the browser moves the slider, and go on after it has begun to scroll.
  fn listen(element: HTMLInputElement) {
    element.on_touchstart(event => @moves = :held_back(place_of(event), none), passive: true)
    document.on_touchstart(event => if is_pinch(event) { refuse() }, passive: true)
    element.on_touchmove(event => follow(place_of(event)), passive: true)
    element.on_touchend(_ => accept())
    element.on_touchcancel(_ => @moves = :taken)
  }

  <label for={id}>{label}</label>
  <input
    id={id}
    type="range"
    min={low}
    max={high}
    value={@shown}
    on.mount={listen(element)}
    on.input={hear(value)}
    on.pointercancel={refuse()}
    on.pointerdown={take_slider()}
    on.keydown={press_key(event)}
    on.change={end_step_unless_keyed()}
  />
  <span class="number">"{setting}{unit}"</span>
}
