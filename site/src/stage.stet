// The stage, on which the folded figure is pulled and turned.
//
// None of its keys or gestures may lose a tape, so each handler claims that it doesn't fold the
// opening figure.
import browser
import extra/gestures
import ./caption { Caption }
import ./geometry { Spot, spot }
import ./gesture { Gesture, Landing, is_pinch, place_of }
import ./picking { face_under }
import ./picture/brush { Pen, keep_painted }
import ./picture/camera { Lens }
import ./picture/markers
import ./picture/model
import ./studio
import ./toolbar { Toolbar }

const zoom_a_key = 1.25

var gesture = Gesture.new()

fn lens_for(event: PointerEvent) -> Lens {
  studio.bench.camera.lens(spot(event.width, event.height))
}

fn press(event: PointerEvent) {
  claim studio.first_bench never called

  // A finger that has only just landed may be the start of a pinch, so it changes nothing.
  claim if event.touch { studio.change never called }

  if event.button != 0 or studio.bench.pointer() is not none { return }
  (at, lens) = (place_of(event), lens_for(event))
  if @gesture.is_idle() {
    if not event.touch {
      studio.change(it => it.grab(event.id, at, lens))
    } else if studio.bench.aim_at(at, lens) is some(aim) {
      @gesture = Gesture.land(event, studio.bench.figure, aim)
      return
    }
  }

  if studio.bench.pointer() is none { @gesture.press(event) }
}

// The other finger of a pinch may miss the stage.
fn listen_for_pinches() {
  claim studio.first_bench never called

  document.on_touchstart(event => if is_pinch(event) { @gesture.end_landing() }, passive: true)
}

// The finger that landed is no part of a pinch, so it takes what it landed on, if that figure is
// still on the stage.
fn take_hold(landing: Landing, event: PointerEvent) {
  if landing.figure != studio.bench.figure { return @gesture.end_landing() }
  @gesture = Gesture.new()
  lens = lens_for(event)
  studio.change(it => it.seize(landing.aim, event.id, place_of(event), lens))
}

fn move(event: PointerEvent) {
  claim studio.first_bench never called

  if @gesture.landing_of(event) is some(landing) and landing.has_dragged(event) {
    take_hold(landing, event)
  }

  lens = lens_for(event)
  if studio.bench.pointer() == event.id {
    studio.change(it => it.drag(place_of(event), lens))
  } else if @gesture.move(event) is some(motion) {
    studio.change(it => {
      it.camera.orbit(motion.dx, motion.dy)
      it.camera.zoom(motion.scale)
    })
  }

  is_hovering = studio.bench.pointer() is none and @gesture.is_idle()
  studio.point_at(
    if is_hovering { face_under(studio.bench.rig.paper, lens, place_of(event)) } else { none }
  )
}

fn lift(event: PointerEvent) {
  claim studio.first_bench never called

  if @gesture.landing_of(event) is some(landing) { take_hold(landing, event) }
  lens = lens_for(event)
  @gesture.lift(event)
  if studio.bench.pointer() == event.id { studio.change(it => it.drop(lens, studio.stays_pulled)) }
}

fn cancel(event: PointerEvent) {
  claim studio.first_bench never called

  @gesture.cancel(event)
  if studio.bench.pointer() == event.id { studio.change(it => it.let_go()) }
}

fn leave() {
  claim studio.first_bench never called

  studio.point_at(none)
}

// A button that's let go in another window is never reported.
task cancel_on_leaving {
  claim studio.first_bench never called

  loop {
    await Window.wait_for(["blur"])
    @gesture = Gesture.new()
    if studio.bench.pointer() is not none { studio.change(it => it.let_go()) }
  }
}

fn zoom(event: PointerEvent) {
  claim studio.first_bench never called

  event.prevent_default()
  scale = gestures.wheel(event, always_zooms: true).scale
  studio.change(it => it.camera.zoom(scale))
}

// Whatever a pointer can do on the stage, a key can too.
fn press_key(event: KeyEvent) {
  claim studio.first_bench never called

  if event.ctrl or event.alt or event.meta { return }
  match event.key {
    "ArrowLeft" => steer(spot(-1.0, 0.0), event.shift)
    "ArrowRight" => steer(spot(1.0, 0.0), event.shift)
    "ArrowUp" => steer(spot(0.0, 1.0), event.shift)
    "ArrowDown" => steer(spot(0.0, -1.0), event.shift)
    "+" | "=" => studio.change(it => it.camera.zoom(zoom_a_key))
    "-" => studio.change(it => it.camera.zoom(1.0 / zoom_a_key))
    "PageDown" => light_next_face(1)
    "PageUp" => light_next_face(-1)
    "Escape" => studio.point_at(none)
    else => return
  }

  event.prevent_default()
}

// The arrows pull the handle, or with Shift they turn the figure.
fn steer(way: Spot, turns: Bool) {
  studio.change(it => if turns {
    it.camera.orbit(20.0 * way.x, -20.0 * way.y)
  } else {
    it.nudge(way)
  })
}

// With no face lit, this starts from the first or the last.
fn light_next_face(by: Int) {
  next = studio.bench.pointed_face.map(face => face + by) else min(by, 0)
  studio.point_at(next.floor_mod(studio.bench.rig.paper.pattern.faces.size))
}

fn paint(pen: Pen, size: Spot) {
  lens = studio.bench.camera.lens(size)
  model.paint(pen, studio.bench, lens)
  markers.paint(pen, studio.bench, lens)
}

pub view Stage() {
  <section class="stage" aria-label="Folded figure" on.mount={listen_for_pinches()}>
    <div class="scene">
      <Caption/>
      <canvas
        id="model"
        role="application"
        tabindex="0"
        aria-describedby="tips keys"
        aria-label={studio.bench.figure.title}
        on.mount={await keep_painted(element, () => studio.revision, paint)}
        on.pointerdown={press(event)}
        on.pointermove={move(event)}
        on.pointerup={lift(event)}
        on.pointercancel={cancel(event)}
        on.pointerleave={leave()}
        on.keydown={press_key(event)}
        on.wheel={zoom(event)}
      ></canvas>
      <p id="keys">
        "Shift and the arrows look round, + and − zoom, and Page Up and Page Down light each face."
      </p>
    </div>
    <Toolbar/>
  </section>
}
