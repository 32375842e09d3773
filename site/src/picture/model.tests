import test_tabs { BrowserTab, TestColor, wait }
import ../figure { Figure }
import ../geometry { spot }
import ../helpers { color_at, corner_pixel, open_figure, pull_handle, usual_pull }

with test_tabs

// The color at a blend of some corners, each with its weight.
fn color_among(tab: BrowserTab, figure: Figure, corners: [(Text, F64)]) -> TestColor {
  var at = spot(0.0, 0.0)
  for (name, weight) in corners { at += corner_pixel(tab, figure, name) * weight }
  color_at(tab, helpers.model(), at)
}

test "the beak shows its printed side, and its mouth only once it's opened" {
  tab = open_figure(:beak)
  bill = color_among(tab, :beak, [("Left cheek", 0.3), ("Bridge", 0.5), ("Bend", 0.2)])
  expect bill.r > 180 and bill.g > 130 and bill.b < 90
  head = color_among(tab, :beak, [("Left cheek", 0.5), ("Crown", 0.45), ("Brow", 0.05)])
  expect head.r < 50 and head.g > 100

  jaw: List<(Text, F64)> = [("Left cheek", 0.3), ("Chin", 0.3), ("Lower tip", 0.4)]
  expect color_among(tab, :beak, jaw).g > color_among(tab, :beak, jaw).b + 50
  pull_handle(tab, :beak, usual_pull(:beak))
  expect color_among(tab, :beak, jaw).g < color_among(tab, :beak, jaw).b + 10
}

test "the bird's neck is painted over the wing behind it" {
  tab = open_figure(:bird)
  neck = color_among(tab, :bird, [("Left collar", 0.6), ("Left chest", 0.2), ("Left cheek", 0.2)])
  expect neck.g > 150 and neck.b > 120
}

test "a tape shows on the folded figure" {
  tab = open_figure(:bird)
  beside_edge: List<(Text, F64)> = [
    ("Left wing tip", 0.5), ("Left shoulder", 0.42), ("Left front flap", 0.08),
  ]
  before = color_among(tab, :bird, beside_edge)
  tab.type("Crease", "Left leading edge")
  tab.click("Tape as it is")
  wait(100ms)
  after = color_among(tab, :bird, beside_edge)
  expect before.r > before.b and after.b > after.r + 100
}
