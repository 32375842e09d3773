// Simple shapes on a canvas.
import browser
import math { pi }
import ../geometry { Spot, spot }
import ./color { Color, hex }
import ./polygon { Polygon, disc, signed_area }

pub type Pen = CanvasRenderingContext2D

const label_ground = hex(0x11152a).faded(0.75)
const beyond_canvas = 10_000.0

// Calls `paint` on a blank canvas whenever `revision` or the canvas's size has changed. It's given
// the size in CSS pixels, and draws in those, however fine the screen is.
pub fn keep_painted(canvas: HTMLCanvasElement, revision: fn() -> Int, paint: fn(Pen, Spot)) {
  pen = canvas.get_context("2d") else return
  var painted: (Int, Spot, F64)? = none
  loop {
    _ = await Window.next_frame()
    size = spot(F64(canvas.client_width), F64(canvas.client_height))
    density = window.device_pixel_ratio
    if painted == (revision(), size, density) or min(size.x, size.y) < 1.0 { continue }
    painted = (revision(), size, density)

    (width, height) =
      ((size.x * density).to_int_clamped(1, 8192), (size.y * density).to_int_clamped(1, 8192))
    if canvas.width != width { canvas.width = width }
    if canvas.height != height { canvas.height = height }
    pen.set_transform(F64(width) / size.x, 0, 0, F64(height) / size.y, 0, 0)
    pen.clear_rect(0, 0, size.x, size.y)
    pen.line_join = :round
    pen.line_cap = :round
    paint(pen, size)
  }
}

// Every polygon is traced the same way round, so that those in one path add up where they overlap.
fn trace_polygon(pen: Pen, polygon: [Spot]) {
  is_backward = signed_area(polygon) < 0.0
  for i in 0..polygon.size {
    corner = polygon[if is_backward { polygon.size - 1 - i } else { i }]
    if i == 0 { pen.move_to(corner.x, corner.y) } else { pen.line_to(corner.x, corner.y) }
  }

  pen.close_path()
}

// `spill` is how far the paint goes beyond the edges.
pub fn fill(pen: Pen, polygons: [Polygon], color: Color, spill: F64 = 0.0) {
  if polygons.is_empty() { return }
  pen.begin_path()
  for polygon in polygons { trace_polygon(pen, polygon) }
  pen.fill_style = color.css()
  pen.fill()
  if spill > 0.0 { stroke(pen, 2.0 * spill, color) }
}

// Not every browser can blur a fill, so this fills far off to one side, and lets only the shadow
// fall on the canvas. A shadow is measured in the screen's own pixels.
pub fn fill_blurred(pen: Pen, polygons: [Polygon], blur: F64, color: Color) {
  density = pen.get_transform().a
  pen.save()
  pen.translate(-beyond_canvas, 0)
  pen.shadow_offset_x = beyond_canvas * density
  pen.shadow_blur = blur * density
  pen.shadow_color = color.css()
  fill(pen, polygons, color.faded(1.0))
  pen.restore()
}

pub fn line(pen: Pen, from: Spot, to: Spot, width: F64, color: Color) {
  pen.begin_path()
  pen.move_to(from.x, from.y)
  pen.line_to(to.x, to.y)
  stroke(pen, width, color)
}

pub fn ring(pen: Pen, center: Spot, radius: F64, width: F64, color: Color) {
  pen.begin_path()
  trace_polygon(pen, disc(center, radius))
  stroke(pen, width, color)
}

// A loop that keeps `radius` away from the line between two ends.
pub fn loop_round(pen: Pen, ends: (Spot, Spot), radius: F64, width: F64, color: Color) {
  (from, to) = ends
  side = (to.y - from.y).atan2(to.x - from.x) + pi / 2.0
  pen.begin_path()
  pen.arc(from.x, from.y, radius, side, side + pi)
  pen.arc(to.x, to.y, radius, side + pi, side)
  pen.close_path()
  stroke(pen, width, color)
}

// A word on a dark pill, so that it can be read over anything.
pub fn label(pen: Pen, word: Str, center: Spot, color: Color) {
  pen.font = "600 12px system-ui, sans-serif"
  pen.text_align = :center
  pen.text_baseline = :middle
  half = spot(pen.measure_text(word).width / 2.0 - 2.0, 0.0)
  line(pen, center - half, center + half, 19.0, label_ground)
  pen.fill_style = color.css()
  pen.fill_text(word, center.x, center.y)
}

fn stroke(pen: Pen, width: F64, color: Color) {
  pen.line_width = width
  pen.stroke_style = color.css()
  pen.stroke()
}

// Keeps paint out of a polygon, until the pen is restored.
pub fn mask(pen: Pen, polygon: [Spot]) {
  pen.begin_path()
  pen.rect(0, 0, beyond_canvas, beyond_canvas)
  trace_polygon(pen, polygon)
  pen.clip(fill_rule: :evenodd)
}
