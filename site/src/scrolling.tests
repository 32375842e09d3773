// Fingers on the controls of a phone.
import random
import test_tabs { BrowserTab, css }
import ./geometry { Spot, spot }
import ./helpers { corner_pixel, model, open_phone, rows_shown, size_of }

with test_tabs

fn scrolled(tab: BrowserTab) -> F64 { -tab.bounding_box(css("main")).y }

// Scrolls the page until a control is near the foot of the window, and returns its middle.
fn bring_into_view(tab: BrowserTab, control: Str) -> Spot {
  tab.hover(css("h1"))
  tab.scroll_by(css("h1"), 0.0, tab.bounding_box(control).y - 620.0)
  size_of(tab, control) / 2.0
}

fn swipe(tab: BrowserTab, control: Str, from: Spot, by: Spot) {
  tab.finger_down(control, from.x, from.y)
  tab.finger_move(control, from.x + by.x, from.y + by.y)
  tab.finger_up()
}

fn scroll_from(tab: BrowserTab, slider: Str) {
  middle = bring_into_view(tab, slider)
  before = scrolled(tab)
  swipe(tab, slider, middle, spot(0.0, -120.0))
  expect scrolled(tab) > before + 50.0
}

test "a swipe up from a slider leaves the work and Redo as they were" {
  set_time_limit(120s)
  tab = open_phone()
  tab.tap("Both sides")
  tab.type("Resting angle", "160")
  tab.type("Stiffness", "10")
  tab.tap("Undo")
  scroll_from(tab, "Resting angle")
  expect rows_shown(tab)
    == ["Left wing hinge: pressed to 160°", "Right wing hinge: pressed to 160°"]
  expect tab.value("Resting angle") == "160"
  tab.tap("Redo")
  expect rows_shown(tab)
    == ["Left wing hinge: 10×, pressed to 160°", "Right wing hinge: 10×, pressed to 160°"]
}

test "a swipe up is no step, but a tap on a slider is one, and so is a slide along it" {
  set_time_limit(120s)
  tab = open_phone()
  for slider in ["Stiffness", "Resting angle"] { scroll_from(tab, slider) }
  expect rows_shown(tab) == [] and tab.is_disabled("Undo")
  tab.tap("Stiffness")
  expect rows_shown(tab) == ["Left wing hinge: 50×"]

  // The crease follows the finger before it's lifted.
  size = size_of(tab, "Stiffness")
  tab.finger_down("Stiffness", size.x / 2.0, size.y / 2.0)
  tab.finger_move("Stiffness", size.x, size.y / 2.0)
  expect rows_shown(tab) == ["Left wing hinge: 100×"]
  tab.finger_up()
  tab.tap("Undo")
  expect rows_shown(tab) == ["Left wing hinge: 50×"]
  tab.tap("Undo")
  expect rows_shown(tab) == [] and tab.is_disabled("Undo")
}

test "a slider still answers keys after a swipe, and a finger while another drags a corner" {
  set_time_limit(120s)
  tab = open_phone()
  scroll_from(tab, "Stiffness")
  tab.press_in("Stiffness", "right")
  expect rows_shown(tab) == ["Left wing hinge: 2×"]

  (tail, size) = (corner_pixel(tab, :bird, "Tail"), size_of(tab, "Stiffness"))
  tab.finger_down(model(), tail.x, tail.y, finger: 2)
  tab.finger_move(model(), tail.x + 20.0, tail.y, finger: 2)
  tab.finger_down("Stiffness", size.x / 2.0, size.y / 2.0)
  tab.finger_move("Stiffness", size.x, size.y / 2.0)
  expect rows_shown(tab) == ["Left wing hinge: 100×"]
}

const controls = [
  "Stiffness", "Resting angle", "Hold", "Pull", "Crease", "Start over", "Tape shut",
  "Tape as it is", "Reset crease", "Undo", "Redo",
]

// All that a folder has set, as the page shows it and as the browser keeps it.
fn settings_of(tab: BrowserTab) -> List<Text> {
  rows_shown(tab)
    + ["Stiffness", "Resting angle", "Hold", "Pull"].map(field => tab.value(field))
    + ["Undo", "Redo"].map(button => "{tab.is_enabled(button)}")
    + tab.stored_keys(:local).filter_map(key => tab.stored(:local, key))
}

// The finger may wobble sideways before it goes up or down, at a slant.
fn scroll_at_random(tab: BrowserTab, control: Str, from: Spot, edit rng: random.Rng) {
  (wobble, way) = (16.0 * rng.float() - 8.0, if rng.below(2) == 0 { -1.0 } else { 1.0 })
  tab.finger_down(control, from.x, from.y)
  tab.finger_move(control, from.x + wobble, from.y)
  tab.finger_move(control, from.x + 40.0 * rng.float() - 20.0, from.y + 70.0 * way)
  tab.finger_up()
}

// Either finger may land first. The other is on the same row, on the next, or just beyond.
fn pinch_at_random(tab: BrowserTab, control: Str, from: Spot, edit rng: random.Rng) {
  apart =
    [spot(-40.0, 0.0), spot(-30.0, 26.0), spot(-30.0, -26.0), spot(-20.0, -60.0)][rng.below(4)]
  (page, box) = (css("main"), tab.bounding_box(control))

  // Both have to stay on the screen.
  first = spot((box.x + from.x).clamp(75.0, 355.0), box.y + from.y + scrolled(tab))
  outward = apart.normalize_or_zero()
  var fingers = [(first, -outward), (first + apart, outward)]
  rng.shuffle(edit fingers)
  for i, (at, _) in fingers { tab.finger_down(page, at.x, at.y, finger: i + 1) }
  for i, (at, way) in fingers {
    tab.finger_move(page, at.x + 30.0 * way.x, at.y + 30.0 * way.y, finger: i + 1)
  }

  for i in 0..2 { tab.finger_up(finger: i + 1) }
}

test "scrolling or pinching from any control changes nothing, and saves nothing" {
  set_time_limit(300s)
  var rng = random.new(each(0..2))
  tab = open_phone()
  for times in ["10", "20"] { tab.type("Stiffness", times) }
  tab.tap("Undo")

  // A change that was taken back at once would still have been saved over this.
  tab.store(:local, "crane.work.bird", "another tab's work")
  before = settings_of(tab)
  for control in controls {
    for i in 0..if control == "Stiffness" or control == "Resting angle" { 10 } else { 2 } {
      middle = bring_into_view(tab, control)
      from = spot(middle.x * (0.7 + rng.float()), middle.y)
      if i % 2 == 0 {
        scroll_at_random(tab, control, from, edit rng)
      } else {
        pinch_at_random(tab, control, from, edit rng)
      }

      expect settings_of(tab) == before
    }
  }
}
