import test_tabs { BrowserTab, css, role, wait }
import ./figure { Figure }
import ./geometry { Spot, spot }
import ./helpers {
  bird_hint, blames_layers, blames_nothing, blames_stretch, blames_tape, caption_of, corner_pixel,
  drag_and_hold, grab_on_page, model, open_figure, pull_handle, pulling_tail, slide_on_page,
}

with test_tabs

fn stretch_of(tab: BrowserTab) -> Text { tab.texts(css("#stretch"))[0] }

test "the caption follows a pull until the paper stops it" {
  tab = open_figure(:bird)
  expect caption_of(tab) == bird_hint and stretch_of(tab) == "0.0%"
  pull_handle(tab, :bird, spot(40.0, 0.0))
  expect caption_of(tab) == pulling_tail and stretch_of(tab) == "0.1%"

  far = corner_pixel(tab, :bird, "Tail") + spot(500.0, 0.0)
  tab.point_at(model(), far.x, far.y)
  wait(1500ms)
  expect caption_of(tab) == blames_stretch
  expect stretch_of(tab) == "0.5%" and tab.attribute(css(".track div"), "style") == "width: 50%;"
}

test "the caption mentions a tape that's in the way" {
  tab = open_figure(:beak)
  tab.click("Tape as it is")
  pull_handle(tab, :beak, spot(60.0, 280.0))
  expect caption_of(tab) == blames_tape
}

test "the caption says what to do with the pin" {
  tab = open_figure(:bird)
  drag_and_hold(tab, corner_pixel(tab, :bird, "Belly"), spot(50.0, 300.0))
  expect caption_of(tab) == "Drop the pin on the corner that you want to hold."
}

const frame = 1s / 60

// Chooses a corner, and drags it for so many frames. Returns where the pointer ends.
fn choose_and_drag(tab: BrowserTab, figure: Figure, corner: Str, by: Spot, frames: Int) -> Spot {
  tab.set_frame_rate(60)
  tab.type("Pull", corner)
  start = grab_on_page(tab, figure, corner)
  slide_on_page(tab, start, by, frames, frame)
  start + by
}

fn gauge_and_caption_at_rest(tab: BrowserTab) -> (Text, Text) {
  wait(3s)
  (stretch_of(tab), caption_of(tab))
}

test "a beak that's pulled flat is stopped by its layers" {
  set_time_limit(300s)
  tab = open_figure(:beak)
  _ = choose_and_drag(tab, :beak, "Lower tip", spot(250.0, 0.0), 60)
  expect gauge_and_caption_at_rest(tab) == ("0.0%", blames_layers)
}

test "a pull that stops short says so, and a second try goes on until the paper would stretch" {
  set_time_limit(300s)
  tab = open_figure(:bird)
  pointer = choose_and_drag(tab, :bird, "Left hip", spot(0.0, 250.0), 120)
  expect gauge_and_caption_at_rest(tab) == ("0.1%", blames_nothing)

  back = spot(0.0, -30.0)
  slide_on_page(tab, pointer, back, 10, frame)
  slide_on_page(tab, pointer + back, -back, 10, frame)
  expect gauge_and_caption_at_rest(tab) == ("0.5%", blames_stretch)
}

test "a tape isn't blamed for a pull that stops short" {
  set_time_limit(300s)
  tab = open_figure(:bird)
  tab.type("Crease", "Right rear flap")
  tab.click("Tape as it is")
  _ = choose_and_drag(tab, :bird, "Left hip", spot(0.0, 250.0), 120)
  expect gauge_and_caption_at_rest(tab) == ("0.1%", blames_nothing)
}

test "a pull that takes all of the hand's strength gets a reason too" {
  set_time_limit(300s)
  tab = open_figure(:beak)
  _ = choose_and_drag(tab, :beak, "Brow", spot(100.0, -300.0), 30)
  expect gauge_and_caption_at_rest(tab) == ("0.4%", blames_stretch)
    and tab.count(css(".caption.taut")) == 1
}

test "the bird's tail is stopped by stretch, or by a tape on its wing" {
  set_time_limit(300s)
  (pixels, is_taped, caption) =
    each((40.0, false, pulling_tail), (150.0, false, blames_stretch), (150.0, true, blames_tape))
  tab = open_figure(:bird)
  if is_taped { tab.click("Tape as it is") }
  _ = choose_and_drag(tab, :bird, "Tail", spot(pixels, 0.0), 30)
  expect gauge_and_caption_at_rest(tab).1 == caption
}
