import test_tabs { BrowserTab, TestColor, css, open_blank_tab, wait }
import ./bench { Bench }
import ./figure { Figure }
import ./geometry { Spot, spot }
import ./picture/color { Color }
import ./picture/fit { Fit }

pub fn model() -> Text { css("#model") }

pub fn sheet() -> Text { css("#sheet") }

// Opens the page with a figure at rest on the stage.
pub fn open_figure(figure: Figure) -> BrowserTab {
  tab = open_blank_tab()
  tab.set_reduced_motion(true)
  tab.visit("/")
  tab.set_frame_rate(20)
  tab.click(figure.title)
  wait(100ms)
  tab
}

pub fn size_of(tab: BrowserTab, canvas: Str) -> Spot {
  box = tab.bounding_box(canvas)
  spot(box.width, box.height)
}

// Where a corner is drawn on the stage, while the figure is at rest.
pub fn corner_pixel(tab: BrowserTab, figure: Figure, name: Str) -> Spot {
  bench = Bench(figure)
  bench.pixel_of(
    bench.rig.paper.pattern.corner_named(name),
    bench.camera.lens(size_of(tab, model())),
  )
}

// Where a spot on the flat sheet is drawn in the pattern.
pub fn sheet_pixel(tab: BrowserTab, figure: Figure, at: Spot) -> Spot {
  Fit(figure.folded().pattern, size_of(tab, sheet())).pixel_of(at)
}

// Drags on the stage, and keeps the button down while the figure follows.
pub fn drag_and_hold(tab: BrowserTab, from: Spot, to: Spot) {
  tab.point_at(model(), from.x, from.y)
  tab.pointer_down()
  tab.point_at(model(), to.x, to.y)
  wait(1s)
}

pub fn pull_handle(tab: BrowserTab, figure: Figure, by: Spot) {
  start = corner_pixel(tab, figure, figure.handle)
  drag_and_hold(tab, start, start + by)
}

pub fn color_at(tab: BrowserTab, canvas: Str, at: Spot) -> TestColor {
  tab.color_at(canvas, at.x, at.y)
}

pub fn is_color(found: TestColor, wanted: Color) -> Bool {
  differences = [F64(found.r) - wanted.red, F64(found.g) - wanted.green, F64(found.b) - wanted.blue]
  differences.all(difference => difference.abs() < 24.0)
}

// Whether the bird's near wing is up, by whether there's paper just under where its tip starts.
pub fn is_wing_up(tab: BrowserTab) -> Bool {
  color_at(tab, model(), corner_pixel(tab, :bird, "Left wing tip") + spot(-3.0, 25.0)).a == 255
}
