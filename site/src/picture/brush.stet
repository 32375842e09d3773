// Simple shapes on a canvas.
import browser
import ../geometry { Spot, spot }
import ./color { Color }
import ./polygon { Polygon, signed_area }

pub type Pen = CanvasRenderingContext2D

// Calls `paint` on a blank canvas whenever `revision` or the canvas's size has changed. It's given
// the size in CSS pixels, and draws in those, however fine the screen is.
pub fn keep_painted(canvas: HTMLCanvasElement, revision: fn() -> Int, paint: fn(Pen, Spot)) {
  pen = canvas.get_context("2d") else return
  var painted: (Int, Spot, F64)? = none
  loop {
    _ = await Window.next_frame()
    size = spot(F64(canvas.client_width), F64(canvas.client_height))
    density = window.device_pixel_ratio
    if painted == (revision(), size, density) or min(size.x, size.y) < 1.0 { continue }
    painted = (revision(), size, density)

    (width, height) =
      ((size.x * density).to_int_clamped(1, 8192), (size.y * density).to_int_clamped(1, 8192))
    if canvas.width != width { canvas.width = width }
    if canvas.height != height { canvas.height = height }
    pen.set_transform(F64(width) / size.x, 0, 0, F64(height) / size.y, 0, 0)
    pen.clear_rect(0, 0, size.x, size.y)
    pen.line_join = :round
    pen.line_cap = :round
    paint(pen, size)
  }
}

// Every polygon is traced the same way round, so that those in one path add up where they overlap.
pub fn trace_polygon(pen: Pen, polygon: [Spot]) {
  is_backward = signed_area(polygon) < 0.0
  for i in 0..polygon.size {
    corner = polygon[if is_backward { polygon.size - 1 - i } else { i }]
    if i == 0 { pen.move_to(corner.x, corner.y) } else { pen.line_to(corner.x, corner.y) }
  }

  pen.close_path()
}

pub fn fill(pen: Pen, polygons: [Polygon], color: Color) {
  if polygons.is_empty() { return }
  pen.begin_path()
  for polygon in polygons { trace_polygon(pen, polygon) }
  pen.fill_style = color.css()
  pen.fill()
}

// Fills a hair beyond the edges, so that no seam shows where two such fills meet.
pub fn fill_seamless(pen: Pen, polygons: [Polygon], color: Color) {
  if polygons.is_empty() { return }
  fill(pen, polygons, color)
  stroke(pen, 0.7, color)
}

pub fn line(pen: Pen, from: Spot, to: Spot, width: F64, color: Color) {
  pen.begin_path()
  pen.move_to(from.x, from.y)
  pen.line_to(to.x, to.y)
  stroke(pen, width, color)
}

fn stroke(pen: Pen, width: F64, color: Color) {
  pen.line_width = width
  pen.stroke_style = color.css()
  pen.stroke()
}

// Keeps paint out of a polygon, until the pen is restored.
pub fn mask(pen: Pen, polygon: [Spot]) {
  pen.begin_path()
  pen.rect(0, 0, 10_000, 10_000)
  trace_polygon(pen, polygon)
  pen.clip(fill_rule: :evenodd)
}
