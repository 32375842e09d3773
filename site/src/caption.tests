import test_tabs { BrowserTab, css, role, wait }
import ./figure { Figure }
import ./geometry { Spot, spot }
import ./helpers {
  blames_layers, blames_nothing, blames_stretch, blames_tape, caption_of, corner_pixel,
  drag_and_hold, model, open_figure, pull_handle,
}

with test_tabs

fn stretch_of(tab: BrowserTab) -> Text { tab.texts(css("#stretch"))[0] }

test "the caption follows a pull until the paper stops it" {
  tab = open_figure(:bird)
  expect caption_of(tab) == "Pull the tail, and the wings flap." and stretch_of(tab) == "0.0%"
  pull_handle(tab, :bird, spot(40.0, 0.0))
  expect caption_of(tab) == "Holding “Belly” and pulling “Tail”." and stretch_of(tab) == "0.1%"

  far = corner_pixel(tab, :bird, "Tail") + spot(500.0, 0.0)
  tab.point_at(model(), far.x, far.y)
  wait(1500ms)
  expect caption_of(tab) == "That’s as far as it goes without stretching the paper."
  expect stretch_of(tab) == "0.5%" and tab.attribute(css(".track div"), "style") == "width: 50%;"
}

test "the caption mentions a tape that's in the way" {
  tab = open_figure(:beak)
  tab.click("Tape as it is")
  pull_handle(tab, :beak, spot(60.0, 280.0))
  expect caption_of(tab) == "That’s as far as it goes with the tape on."
}

test "the caption says what to do with the pin" {
  tab = open_figure(:bird)
  drag_and_hold(tab, corner_pixel(tab, :bird, "Belly"), spot(50.0, 300.0))
  expect caption_of(tab) == "Drop the pin on the corner that you want to hold."
}

// Moves the pointer steadily for so many frames.
fn slide(tab: BrowserTab, from: Spot, by: Spot, frames: Int) {
  for frame in 1..=frames {
    to = from + by * (F64(frame) / F64(frames))
    tab.point_at(model(), to.x, to.y)
    wait(1s / 60)
  }
}

// Chooses a corner and drags it. Returns where the pointer ends.
fn drag(tab: BrowserTab, figure: Figure, corner: Str, by: Spot, frames: Int) -> Spot {
  tab.set_frame_rate(60)
  tab.type("Pull", corner)
  start = corner_pixel(tab, figure, corner)
  tab.point_at(model(), start.x, start.y)
  tab.pointer_down()
  slide(tab, start, by, frames)
  start + by
}

fn words_at_rest(tab: BrowserTab) -> (Text, Text) {
  wait(3s)
  (stretch_of(tab), caption_of(tab))
}

test "a beak that's pulled flat is stopped by its layers" {
  set_time_limit(300s)
  tab = open_figure(:beak)
  _ = drag(tab, :beak, "Lower tip", spot(250.0, 0.0), 60)
  expect words_at_rest(tab) == ("0.0%", blames_layers)
}

test "a pull that stops short says so, and a second try goes on until the paper would stretch" {
  set_time_limit(300s)
  tab = open_figure(:bird)
  pointer = drag(tab, :bird, "Left hip", spot(0.0, 250.0), 120)
  expect words_at_rest(tab) == ("0.1%", blames_nothing)

  back = spot(0.0, -30.0)
  slide(tab, pointer, back, 10)
  slide(tab, pointer + back, -back, 10)
  expect words_at_rest(tab) == ("0.5%", blames_stretch)
}

test "a tape isn't blamed for a pull that stops short" {
  set_time_limit(300s)
  tab = open_figure(:bird)
  tab.type("Crease", "Right rear flap")
  tab.click("Tape as it is")
  _ = drag(tab, :bird, "Left hip", spot(0.0, 250.0), 120)
  expect words_at_rest(tab) == ("0.1%", blames_nothing)
}

test "a pull that takes all of the hand's strength gets a reason too" {
  set_time_limit(300s)
  tab = open_figure(:beak)
  _ = drag(tab, :beak, "Brow", spot(100.0, -300.0), 30)
  expect words_at_rest(tab) == ("0.4%", blames_stretch) and tab.count(css(".caption.taut")) == 1
}

test "the bird's tail is stopped by stretch, or by a tape on its wing" {
  set_time_limit(300s)
  (pixels, is_taped, caption) = each(
    (40.0, false, "Holding “Belly” and pulling “Tail”."),
    (150.0, false, blames_stretch),
    (150.0, true, blames_tape),
  )
  tab = open_figure(:bird)
  if is_taped { tab.click("Tape as it is") }
  _ = drag(tab, :bird, "Tail", spot(pixels, 0.0), 30)
  expect words_at_rest(tab).1 == caption
}
