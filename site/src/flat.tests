import test_tabs { BrowserTab, css, wait }
import ./bench { Bench }
import ./figure { Figure }
import ./helpers {
  color_at, corner_pixel, drag_and_hold, is_color, model, open_figure, pull_handle, sheet_pixel,
}
import ./picture/marks { closing_color, opening_color }
import ./picture/polygon { center_of }
import ./picture/print { flat_outline }

with test_tabs

test "a crease glows while it's opened, and goes out afterward" {
  tab = open_figure(:bird)
  hinge = sheet_pixel(tab, :bird, spot(-0.29289, 0.0))
  expect not is_color(color_at(tab, helpers.sheet(), hinge), opening_color)
  pull_handle(tab, :bird, spot(120.0, 0.0))
  expect is_color(color_at(tab, helpers.sheet(), hinge), opening_color)
  tab.pointer_up()
  wait(2s)
  expect not is_color(color_at(tab, helpers.sheet(), hinge), opening_color)
  expect tab.has_text(css(".working"), "Every crease is at rest")
}

test "a crease that's pushed shut glows in the other color" {
  tab = open_figure(:pleats)
  pull_handle(tab, :pleats, spot(-130.0, 130.0))
  pleat = sheet_pixel(tab, :pleats, spot(0.75, 0.6357))
  expect is_color(color_at(tab, helpers.sheet(), pleat), closing_color)
  expect tab.count(css(".working li.closing")) == 3
}

test "the list gives the angles that the beak's shape calls for" {
  tab = open_figure(:beak)

  // Turn the beak to face straight ahead, so that a pull to the left only parts its cheeks.
  var bench = Bench(:beak)
  turn = spot(-bench.camera.yaw, -bench.camera.pitch) / 0.4
  drag_and_hold(tab, spot(20.0, 300.0), spot(20.0, 300.0) + turn)
  tab.pointer_up()
  bench.camera.orbit(turn.x, turn.y)
  lens = bench.camera.lens(helpers.size_of(tab, model()))
  cheek = bench.pixel_of(bench.rig.paper.pattern.corner_named("Right cheek"), lens)
  drag_and_hold(tab, cheek, cheek - spot(0.2 * lens.scale, 0.0))

  // The cheeks are 0.75 from the spine, so it opens by 2 asin(0.507 / 0.75) - 2 asin(0.407 / 0.75).
  expect tab.texts(css(".working li"))
    == ["Lower ridge 19° opened", "Throat 19° opened", "Forehead 19° opened"]
}

fn is_lit(tab: BrowserTab, canvas: Str, at: Spot) -> Bool {
  color = color_at(tab, canvas, at)
  color.g > 160 and color.g > color.r
}

test "pointing at a face in either picture lights the same face in the other" {
  tab = open_figure(:bird)

  // The far wing shows its inner face, which runs from the right wing's hinge to its tip.
  on_model = corner_pixel(tab, :bird, "Right wing tip") + spot(3.0, 70.0)
  (right, left) =
    (sheet_pixel(tab, :bird, spot(0.45, 0.02)), sheet_pixel(tab, :bird, spot(-0.45, 0.02)))
  expect not is_lit(tab, model(), on_model) and not is_lit(tab, helpers.sheet(), right)

  tab.point_at(model(), on_model.x, on_model.y)
  wait(100ms)
  expect is_lit(tab, helpers.sheet(), right) and not is_lit(tab, helpers.sheet(), left)

  tab.point_at(helpers.sheet(), left.x, left.y)
  wait(100ms)
  expect not is_lit(tab, model(), on_model)
  tab.point_at(helpers.sheet(), right.x, right.y)
  wait(100ms)
  expect is_lit(tab, model(), on_model)
}

test "Page Down lights a face without a pointer, and Esc puts it out" {
  tab = open_figure(:bird)
  first_face = sheet_pixel(tab, :bird, spot(0.2, 0.02))
  tab.press_in(model(), "pagedown")
  wait(100ms)
  expect is_lit(tab, helpers.sheet(), first_face)
  tab.press("escape")
  wait(100ms)
  expect not is_lit(tab, helpers.sheet(), first_face)
}

test "the keys reach every face that a pointer can, in either direction" {
  set_time_limit(300s)
  (figure, key) = (each(Figure.all), each("pagedown", "pageup"))
  (tab, pattern) = (open_figure(figure), figure.folded().pattern)
  faces = if key == "pagedown" { pattern.faces } else { pattern.faces.reversed() }
  tab.focus(model())
  for face in faces {
    middle = sheet_pixel(tab, figure, center_of(flat_outline(pattern, face)))
    before = color_at(tab, helpers.sheet(), middle)
    tab.press(key)
    wait(50ms)
    expect is_lit(tab, helpers.sheet(), middle) and color_at(tab, helpers.sheet(), middle) != before
  }
}

test "the legend names every mark on the pattern" {
  expect open_figure(:bird).texts(css(".legend li"))
    == ["Mountain", "Valley", "Opening", "Closing", "Stiffened", "Pressed", "Tape"]
}
