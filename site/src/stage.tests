import test_tabs { BrowserTab, css, wait }
import ./figure { Figure }
import ./helpers {
  bird_hint, caption_of, color_at, corner_pixel, drag_and_hold, fold_of, is_color, is_wing_up,
  open_figure, pull_handle, pulling_tail,
}

with test_tabs

fn is_pin_at(tab: BrowserTab, at: Spot) -> Bool {
  is_color(color_at(tab, helpers.model(), at + spot(3.0, 3.0)), markers.pin_color)
}

test "pulling the tail lowers the wing, and letting go raises it" {
  tab = open_figure(:bird)
  expect is_wing_up(tab)
  pull_handle(tab, :bird, spot(70.0, 0.0))
  expect not is_wing_up(tab) and is_pin_at(tab, corner_pixel(tab, :bird, "Belly"))
  tab.pointer_up()
  wait(2s)
  expect is_wing_up(tab)
}

test "an interrupted touch lets go, and a second finger doesn't take the pull over" {
  tab = open_figure(:bird)
  (canvas, tail) = (helpers.model(), corner_pixel(tab, :bird, "Tail"))
  tab.finger_down(canvas, tail.x, tail.y)
  tab.finger_move(canvas, tail.x + 70.0, tail.y)
  tab.finger_down(canvas, 30.0, 300.0, finger: 2)
  tab.finger_move(canvas, 200.0, 300.0, finger: 2)
  tab.finger_up(finger: 2)
  wait(1s)
  expect not is_wing_up(tab) and is_pin_at(tab, corner_pixel(tab, :bird, "Belly"))
  tab.cancel_touch()
  wait(2s)
  expect is_wing_up(tab)
}

fn leave_and_come_back(tab: BrowserTab) {
  tab.hide()
  tab.show()
}

test "each time that the window loses the focus, it lets go of the corner" {
  set_time_limit(120s)
  tab = open_figure(:bird)
  for _ in 0..2 {
    pull_handle(tab, :bird, spot(70.0, 0.0))
    expect not is_wing_up(tab)
    leave_and_come_back(tab)
    tab.point_at(helpers.model(), 780.0, 200.0)
    wait(2s)
    expect is_wing_up(tab) and tab.is_visible(bird_hint)
    tab.pointer_up()
  }
}

test "losing the focus puts a carried pin back, and ends a look round" {
  tab = open_figure(:bird)
  belly = corner_pixel(tab, :bird, "Belly")
  for start in [belly, spot(20.0, 300.0)] {
    drag_and_hold(tab, start, if start == belly { corner_pixel(tab, :bird, "Beak") } else { start })
    leave_and_come_back(tab)
    tab.point_at(helpers.model(), 220.0, 300.0)
    tab.pointer_up()
    wait(200ms)
    expect is_pin_at(tab, belly) and tab.value("Hold") == "Belly"
  }
}

test "losing the focus leaves a tape on, and a corner that stays pulled" {
  tab = open_figure(:bird)
  tab.click("Stay pulled")
  pull_handle(tab, :bird, spot(70.0, 0.0))
  tab.pointer_up()
  tab.click("Tape as it is")
  leave_and_come_back(tab)
  wait(500ms)
  expect tab.is_visible(pulling_tail) and tab.is_visible("Remove tape")
}

test "the pin can be carried to another corner, and goes back if it's dropped on nothing" {
  tab = open_figure(:bird)
  (chest, beak) = (corner_pixel(tab, :bird, "Belly"), corner_pixel(tab, :bird, "Beak"))
  drag_and_hold(tab, chest, beak + spot(-6.0, 6.0))
  tab.pointer_up()
  wait(200ms)
  expect is_pin_at(tab, beak) and not is_pin_at(tab, chest)

  drag_and_hold(tab, beak, spot(20.0, 300.0))
  expect not is_pin_at(tab, beak)
  tab.pointer_up()
  wait(200ms)
  expect is_pin_at(tab, beak)
}

test "Esc puts a carried pin back" {
  tab = open_figure(:bird)
  drag_and_hold(tab, corner_pixel(tab, :bird, "Belly"), corner_pixel(tab, :bird, "Beak"))
  tab.press("escape")
  tab.pointer_up()
  expect tab.value("Hold") == "Belly" and caption_of(tab) == bird_hint
}

test "dropping the pin on the pull's ring swaps the two, though that corner is hidden" {
  set_time_limit(120s)
  (figure, pulled) = each((Figure.beak, "Right cheek"), (Figure.bird, "Back"))
  tab = open_figure(figure)
  tab.type("Pull", pulled)
  ring = corner_pixel(tab, figure, pulled)
  drag_and_hold(tab, corner_pixel(tab, figure, figure.held), ring + spot(0.0, 9.0))

  // The mark for where it will go lies over the ring.
  expect is_color(color_at(tab, helpers.model(), ring + spot(0.0, -12.8)), markers.pin_color)
  tab.point_at(helpers.model(), ring.x, ring.y)
  tab.pointer_up()
  expect tab.value("Hold") == pulled and tab.value("Pull") == figure.held
}

test "dragging beside the figure turns it, and dragging back undoes that" {
  tab = open_figure(:bird)
  chest = corner_pixel(tab, :bird, "Belly")
  drag_and_hold(tab, spot(20.0, 300.0), spot(220.0, 300.0))
  expect not is_pin_at(tab, chest)
  tab.point_at(helpers.model(), 20.0, 300.0)
  wait(200ms)
  expect is_pin_at(tab, chest)
}

test "the wheel zooms" {
  tab = open_figure(:bird)
  tab.scroll_by(helpers.model(), 0.0, 300.0)
  wait(200ms)
  expect not is_wing_up(tab)
}

test "the arrow keys pull the tail, and with Shift they turn the figure" {
  tab = open_figure(:bird)
  for _ in 0..3 { tab.press_in(helpers.model(), "right") }
  wait(500ms)
  expect not is_wing_up(tab)
  tab.press("escape")
  wait(1500ms)
  expect is_wing_up(tab)
  for _ in 0..8 { tab.press("shift+down") }
  wait(100ms)
  expect not is_wing_up(tab) and tab.is_visible(bird_hint)
}

test "only the main button takes a corner" {
  tab = open_figure(:bird)
  beak = corner_pixel(tab, :bird, "Beak")
  tab.point_at(helpers.model(), beak.x, beak.y)
  tab.right_click(helpers.model())
  expect tab.value("Pull") == "Tail"
  drag_and_hold(tab, beak, beak)
  expect tab.value("Pull") == "Beak"
}

test "two fingers pinch the figure smaller" {
  tab = open_figure(:bird)
  canvas = helpers.model()
  tab.finger_down(canvas, 100.0, 620.0)
  tab.finger_down(canvas, 700.0, 620.0, finger: 2)
  tab.finger_move(canvas, 250.0, 620.0)
  tab.finger_move(canvas, 550.0, 620.0, finger: 2)
  wait(200ms)
  expect not is_wing_up(tab) and tab.is_visible(bird_hint)
}

test "the minus key zooms out as the wheel does, and the plus key zooms back in" {
  tab = open_figure(:bird)
  for _ in 0..2 { tab.press_in(helpers.model(), "-") }
  wait(200ms)
  expect not is_wing_up(tab)
  for _ in 0..2 { tab.press("+") }
  wait(200ms)
  expect is_wing_up(tab)
}

test "zooming, lighting a face and letting go by key all leave a tape on" {
  tab = open_figure(:bird)
  tab.click("Tape as it is")
  for key in ["+", "=", "-", "pageup", "pagedown", "escape"] {
    tab.press_in(helpers.model(), key)
    expect tab.is_visible("Valley, taped at 148°")
  }
}

// Those that do nothing today are here too, in case one is given a job.
fn press_every_key(tab: BrowserTab) {
  named = "left right up down pageup pagedown home end enter space backspace delete escape"
  for key in named.split(' ') {
    for modifier in ["", "shift+"] { tab.press_in(helpers.model(), "{modifier}{key}") }
  }

  for key in "+=-_0123456789abcdefghijklmnopqrstuvwxyz".chars { tab.press("{key}") }
}

type Ending = lift | blur | interruption | second_finger | pinch

// Drags from a place, by mouse or by touch, and ends that in one of the ways that a drag can end.
fn make_gesture(tab: BrowserTab, from: Spot, to: Spot, ending: Ending) {
  canvas = helpers.model()
  if ending is :lift | :blur {
    tab.point_at(canvas, from.x, from.y)
    tab.pointer_down()
    tab.point_at(canvas, to.x, to.y)
    if ending == :blur { leave_and_come_back(tab) }
    tab.pointer_up()
    return
  }

  tab.finger_down(canvas, from.x, from.y)
  if ending == :pinch { tab.finger_down(canvas, 700.0, 620.0, finger: 2) }
  tab.finger_move(canvas, to.x, to.y)
  if ending == :second_finger { tab.finger_down(canvas, 700.0, 620.0, finger: 2) }
  if ending == :interruption {
    tab.cancel_touch()
  } else {
    tab.finger_up(finger: 2)
    tab.finger_up()
  }
}

// The corner and the pin come first, while they're still drawn where they began.
fn make_every_gesture(tab: BrowserTab, figure: Figure) {
  (handle, pin) = (corner_pixel(tab, figure, figure.handle), corner_pixel(tab, figure, figure.held))
  air = spot(20.0, 620.0)
  for from in [handle, pin] {
    for ending in Ending.all.filter(it => it != :pinch) { make_gesture(tab, from, air, ending) }
  }

  make_gesture(tab, pin, handle, :lift)
  expect tab.value("Hold") == figure.handle
  tab.click("Stay pulled")
  make_gesture(tab, pin, air, :lift)
  expect tab.has_text(css("#tips"), "stays pulled")

  make_gesture(tab, handle, air, :pinch)
  for ending in Ending.all { make_gesture(tab, air, air + spot(30.0, 0.0), ending) }
  for way in [100.0, -100.0] { tab.scroll_by(helpers.model(), 0.0, way) }
  tab.double_click(helpers.model())
  tab.right_click(helpers.model())
  tab.hover(css("h1"))
}

test "no key or gesture on the stage loses a tape, of that figure or of another" {
  set_time_limit(120s)
  figure = each(Figure.all)
  tab = open_figure(figure)
  tapes = Figure.all.map(taped => {
    tab.click(taped.title)
    tab.click("Tape as it is")
    fold_of(tab)
  })

  tab.click(figure.title)
  make_every_gesture(tab, figure)
  press_every_key(tab)
  wait(200ms)
  expect tab.name_of(helpers.model()) == figure.title
  for i, taped in Figure.all {
    tab.click(taped.title)
    expect tapes[i].contains("taped at") and tab.is_visible(tapes[i])
  }
}
