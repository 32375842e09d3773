// Two fingers on the figure, on a phone.
import math { pi }
import random
import test_tabs { BrowserTab, css, wait }
import ./figure { Figure }
import ./geometry { Spot, spot }
import ./helpers {
  bird_hint, color_at, corner_pixel, corners_of, is_color, model, open_phone, size_of,
}
import ./picture/markers

with test_tabs

fn stays_pulled(tab: BrowserTab) -> Bool { tab.has_text(css("#tips"), "stays pulled") }

// Puts a second finger 80 pixels to the left of the first, and spreads them to 120 apart.
fn spread_from(tab: BrowserTab, first: Spot) {
  tab.finger_down(model(), first.x, first.y)
  tab.finger_down(model(), first.x - 80.0, first.y, finger: 2)
  tab.finger_move(model(), first.x + 20.0, first.y)
  tab.finger_move(model(), first.x - 100.0, first.y, finger: 2)
  for finger in 1..=2 { tab.finger_up(finger: finger) }
  wait(100ms)
}

// Where a corner would be if the bird were drawn so many times as large.
fn zoomed_pixel(tab: BrowserTab, corner: Str, times: F64) -> Spot {
  middle = size_of(tab, model()) / 2.0
  middle + (corner_pixel(tab, :bird, corner) - middle) * times
}

fn is_drawn_at(tab: BrowserTab, times: F64) -> Bool {
  pin = zoomed_pixel(tab, "Belly", times)
  [spot(6.0, 0.0), spot(-6.0, 2.0), spot(2.0, -6.0), spot(0.0, 6.0)].all(
    way => is_color(color_at(tab, model(), pin + way), markers.pin_color)
  )
}

test "a pinch that starts on the paper or the pin zooms, and leaves the hand as it was" {
  set_time_limit(120s)
  (tab, is_pulled) = (open_phone(), each(false, true))
  if is_pulled { tab.press_in(model(), "right") }
  wait(100ms)
  expect is_drawn_at(tab, 1.0) and not is_drawn_at(tab, 1.5)
  spread_from(tab, corner_pixel(tab, :bird, each("Left hip", "Belly")))
  expect is_drawn_at(tab, 1.5) and corners_of(tab) == ("Belly", "Tail")
  expect stays_pulled(tab) == is_pulled
}

test "a finger that has moved 10 pixels drags its corner, and a second is ignored" {
  set_time_limit(120s)
  tab = open_phone()
  hip = corner_pixel(tab, :bird, "Left hip")
  tab.finger_down(model(), hip.x, hip.y)
  tab.finger_move(model(), hip.x, hip.y + 9.0)
  expect corners_of(tab) == ("Belly", "Tail")
  for down in [10.5, 0.0] { tab.finger_move(model(), hip.x, hip.y + down) }
  tab.finger_down(model(), hip.x - 80.0, hip.y, finger: 2)
  tab.finger_move(model(), hip.x - 120.0, hip.y, finger: 2)
  wait(100ms)
  expect tab.is_visible("Holding “Belly” and pulling “Left hip”.") and is_drawn_at(tab, 1.0)
}

test "one finger still chooses a corner by a tap, and carries the pin" {
  set_time_limit(120s)
  tab = open_phone()
  (belly, beak) = (corner_pixel(tab, :bird, "Belly"), corner_pixel(tab, :bird, "Beak"))
  tab.finger_down(model(), beak.x, beak.y)
  tab.finger_up()
  expect corners_of(tab) == ("Belly", "Beak") and tab.is_visible(bird_hint)
  tab.finger_down(model(), belly.x, belly.y)
  tab.finger_move(model(), beak.x, beak.y)
  tab.finger_up()
  expect corners_of(tab) == ("Beak", "Belly")
}

test "a finger takes the corner that it landed on, even if that has moved away since" {
  set_time_limit(120s)
  tab = open_phone()
  tip = corner_pixel(tab, :bird, "Left wing tip")
  tab.finger_down(model(), tip.x, tip.y)
  tab.press_in("Tug it for me", "enter")
  wait(800ms)
  tab.finger_move(model(), tip.x, tip.y + 12.0)
  expect tab.is_visible("Holding “Belly” and pulling “Left wing tip”.")
}

test "a finger that landed on one figure takes nothing from the next" {
  set_time_limit(120s)
  tab = open_phone()
  hip = corner_pixel(tab, :bird, "Left hip")
  tab.finger_down(model(), hip.x, hip.y)
  tab.press_in("Flapping bird", "right")
  tab.finger_up()
  expect corners_of(tab) == ("Left cheek", "Lower tip")
  tab.press_in("Chomping beak", "left")
  expect corners_of(tab) == ("Belly", "Tail")
}

fn any_way(edit rng: random.Rng) -> Spot {
  angle = 2.0 * pi * rng.float()
  spot(angle.cos(), angle.sin())
}

test "a pinch from any corner, after any wobble of under 10 pixels, only zooms" {
  set_time_limit(300s)
  var rng = random.new(0), times = 1.0
  tab = open_phone()
  tab.press_in(model(), "right")
  for corner in Figure.bird.folded().pattern.corners {
    start = zoomed_pixel(tab, corner.name, times)
    wobbled = start + any_way(edit rng) * 9.5 * rng.float()
    inward = (size_of(tab, model()) / 2.0 - start).normalize_or_zero()
    second = start + inward * 80.0
    tab.finger_down(model(), start.x, start.y)
    tab.finger_move(model(), wobbled.x, wobbled.y)
    tab.finger_down(model(), second.x, second.y, finger: 2)

    // They close to 56 pixels apart, or spread by enough to undo that.
    scale = if times == 1.0 { 0.7 } else { 1.0 / 0.7 }
    by = inward * 40.0 * (scale - 1.0)
    tab.finger_move(model(), start.x - by.x, start.y - by.y)
    tab.finger_move(model(), second.x + by.x, second.y + by.y, finger: 2)
    lifted = rng.below(2)
    for finger in [1 + lifted, 2 - lifted] { tab.finger_up(finger: finger) }
    wait(100ms)
    times = if times == 1.0 { 0.7 } else { 1.0 }
    expect is_drawn_at(tab, times) and stays_pulled(tab)
    expect corners_of(tab) == ("Belly", "Tail") and tab.stored_keys(:local) == []
  }
}

test "a pinch with one finger off the stage takes no corner, whichever lands first" {
  set_time_limit(120s)
  tab = open_phone()
  hip = corner_pixel(tab, :bird, "Left hip")
  var fingers = [(model(), hip), (css(".toolbar"), spot(5.0, 5.0))]
  if each(false, true) { fingers.reverse() }
  for i, (target, at) in fingers { tab.finger_down(target, at.x, at.y, finger: i + 1) }
  for i, (target, at) in fingers { tab.finger_move(target, at.x + 30.0, at.y, finger: i + 1) }
  for finger in 1..=2 { tab.finger_up(finger: finger) }
  expect corners_of(tab) == ("Belly", "Tail")
}
