import test_tabs { BrowserTab, wait }
import ../geometry { spot }
import ../helpers { color_at, is_color, open_figure, sheet_pixel }

with test_tabs

fn color_on_beak(
  tab: BrowserTab,
  x: F64,
  y: F64,
  nudge: Spot = spot(0.0, 0.0),
) -> test_tabs.TestColor {
  color_at(tab, helpers.sheet(), sheet_pixel(tab, :beak, spot(x, y)) + nudge)
}

// Whether the beak's spine has gaps in it, just below this height.
fn is_dashed_at(tab: BrowserTab, y: F64) -> Bool {
  blues = List.filled_by(8, i => color_on_beak(tab, 0.0, y, nudge: spot(0.0, F64(i))).b)
  (blues.max() else 0) - (blues.min() else 0) > 20
}

test "a valley is dashed, and a mountain isn't" {
  tab = open_figure(:beak)
  expect is_dashed_at(tab, 0.0) and not is_dashed_at(tab, -0.5)
}

test "the pin is on the corner that's held" {
  tab = open_figure(:beak)
  expect is_color(color_on_beak(tab, -0.75, 0.0, nudge: spot(2.0, 2.0)), markers.pin_color)
  tab.type("Hold", "Chin")
  wait(100ms)
  expect is_color(color_on_beak(tab, 0.0, -0.35, nudge: spot(2.0, 2.0)), markers.pin_color)
  expect not is_color(color_on_beak(tab, -0.75, 0.0, nudge: spot(2.0, 2.0)), markers.pin_color)
}

test "the chosen crease is ringed, a stiffened one has stitches and a pressed one has a dot" {
  tab = open_figure(:beak)

  // These are all beside the throat, which runs from -0.35 to 0.335.
  marks = [(0.0, 9.0), (-0.213, 4.0), (-0.0075, 2.5)]
  expect marks_shown(tab, marks) == [false, false, false]
  tab.type("Crease", "Throat")
  expect marks_shown(tab, marks) == [true, false, false]
  tab.type("Stiffness", "2")
  expect marks_shown(tab, marks) == [true, true, false]
  tab.type("Resting angle", "115")
  expect marks_shown(tab, marks) == [true, true, true]
}

// Each mark is at some height on the spine, and so many pixels to its right.
fn marks_shown(tab: BrowserTab, marks: [(F64, F64)]) -> List<Bool> {
  wait(100ms)
  marks.map(((y, across)) => color_on_beak(tab, 0.0, y, nudge: spot(across, 0.0)).r > 140)
}
