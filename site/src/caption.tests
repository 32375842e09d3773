import test_tabs { BrowserTab, css, role, wait }
import ./geometry { spot }
import ./helpers { corner_pixel, drag_and_hold, open_figure, pull_handle }

with test_tabs

fn caption_of(tab: BrowserTab) -> Text { tab.texts(css(".caption [role=status]"))[0] }

fn stretch_of(tab: BrowserTab) -> Text { tab.texts(css("#stretch"))[0] }

test "the caption follows a pull until the paper stops it" {
  tab = open_figure(:bird)
  expect caption_of(tab) == "Pull the tail, and the wings flap." and stretch_of(tab) == "0.0%"
  pull_handle(tab, :bird, spot(40.0, 0.0))
  expect caption_of(tab) == "Holding “Belly” and pulling “Tail”." and stretch_of(tab) == "0.1%"

  far = corner_pixel(tab, :bird, "Tail") + spot(500.0, 0.0)
  tab.point_at(helpers.model(), far.x, far.y)
  wait(1500ms)
  expect caption_of(tab) == "That’s as far as it goes without stretching the paper."
  expect stretch_of(tab) == "0.5%" and tab.attribute(css(".track div"), "style") == "width: 50%;"
}

test "the caption mentions a tape that's in the way" {
  tab = open_figure(:beak)
  tab.click("Tape as it is")
  pull_handle(tab, :beak, spot(60.0, 280.0))
  expect caption_of(tab) == "That’s as far as it goes with the tape on."
}

test "the caption says what to do with the pin" {
  tab = open_figure(:bird)
  drag_and_hold(tab, corner_pixel(tab, :bird, "Belly"), spot(50.0, 300.0))
  expect caption_of(tab) == "Drop the pin on the corner that you want to hold."
}
