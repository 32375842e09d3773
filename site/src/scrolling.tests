// Fingers on the controls of a phone.
import test_tabs { BrowserTab, css }
import ./geometry { Spot, spot }
import ./helpers { open_phone, rows_shown, size_of }

with test_tabs

fn scrolled(tab: BrowserTab) -> F64 { -tab.bounding_box(css("main")).y }

// Scrolls the page until a control is near the foot of the window, and returns its middle.
fn bring_into_view(tab: BrowserTab, control: Str) -> Spot {
  tab.scroll_by(css("h1"), 0.0, tab.bounding_box(control).y - 680.0)
  size_of(tab, control) / 2.0
}

fn swipe(tab: BrowserTab, control: Str, from: Spot, by: Spot) {
  tab.finger_down(control, from.x, from.y)
  tab.finger_move(control, from.x + by.x, from.y + by.y)
  tab.finger_up()
}

fn scroll_from(tab: BrowserTab, slider: Str) {
  middle = bring_into_view(tab, slider)
  before = scrolled(tab)
  swipe(tab, slider, middle, spot(0.0, -120.0))
  expect scrolled(tab) > before + 50.0
}

test "a swipe up from a slider leaves the work and Redo as they were" {
  set_time_limit(120s)
  tab = open_phone()
  tab.tap("Both sides")
  tab.type("Resting angle", "160")
  tab.type("Stiffness", "10")
  tab.tap("Undo")
  scroll_from(tab, "Resting angle")
  expect rows_shown(tab)
    == ["Left wing hinge: pressed to 160°", "Right wing hinge: pressed to 160°"]
  expect tab.value("Resting angle") == "160"
  tab.tap("Redo")
  expect rows_shown(tab)
    == ["Left wing hinge: 10×, pressed to 160°", "Right wing hinge: 10×, pressed to 160°"]
}

test "a swipe up is no step, but a tap on a slider is one, and so is a slide along it" {
  set_time_limit(120s)
  tab = open_phone()
  for slider in ["Stiffness", "Resting angle"] { scroll_from(tab, slider) }
  expect rows_shown(tab) == [] and tab.is_disabled("Undo")
  tab.tap("Stiffness")
  expect rows_shown(tab) == ["Left wing hinge: 50×"]

  // The crease follows the finger before it's lifted.
  size = size_of(tab, "Stiffness")
  tab.finger_down("Stiffness", size.x / 2.0, size.y / 2.0)
  tab.finger_move("Stiffness", size.x, size.y / 2.0)
  expect rows_shown(tab) == ["Left wing hinge: 100×"]
  tab.finger_up()
  tab.tap("Undo")
  expect rows_shown(tab) == ["Left wing hinge: 50×"]
  tab.tap("Undo")
  expect rows_shown(tab) == [] and tab.is_disabled("Undo")
}
