// Two fingers on the figure, on a phone.
import test_tabs { BrowserTab, css, wait }
import ./geometry { Spot, spot }
import ./helpers { color_at, corner_pixel, is_color, model, open_phone, size_of }
import ./picture/markers

with test_tabs

fn corners_of(tab: BrowserTab) -> (Text, Text) { (tab.value("Hold"), tab.value("Pull")) }

fn stays_pulled(tab: BrowserTab) -> Bool { tab.has_text(css("#tips"), "stays pulled") }

// Puts a second finger 80 pixels to the left of the first, and spreads them to 120 apart.
fn spread_from(tab: BrowserTab, first: Spot) {
  tab.finger_down(model(), first.x, first.y)
  tab.finger_down(model(), first.x - 80.0, first.y, finger: 2)
  tab.finger_move(model(), first.x + 20.0, first.y)
  tab.finger_move(model(), first.x - 100.0, first.y, finger: 2)
  for finger in 1..=2 { tab.finger_up(finger: finger) }
  wait(100ms)
}

// Whether the pin is where it would be if the bird were drawn so many times as large.
fn is_drawn_at(tab: BrowserTab, times: F64) -> Bool {
  middle = size_of(tab, model()) / 2.0
  pin = middle + (corner_pixel(tab, :bird, "Belly") - middle) * times
  [spot(6.0, 0.0), spot(-6.0, 2.0), spot(2.0, -6.0), spot(0.0, 6.0)].all(
    way => is_color(color_at(tab, model(), pin + way), markers.pin_color)
  )
}

test "a pinch that starts on the paper or the pin zooms, and leaves the hand as it was" {
  set_time_limit(120s)
  (tab, is_pulled) = (open_phone(), each(false, true))
  if is_pulled { tab.press_in(model(), "right") }
  wait(100ms)
  expect is_drawn_at(tab, 1.0) and not is_drawn_at(tab, 1.5)
  spread_from(tab, corner_pixel(tab, :bird, each("Left hip", "Belly")))
  expect is_drawn_at(tab, 1.5) and corners_of(tab) == ("Belly", "Tail")
  expect stays_pulled(tab) == is_pulled
}
