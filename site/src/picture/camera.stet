// Where the figure is seen from. There's no perspective, so each face on the screen is its face in
// the pattern, evenly skewed, and whatever is printed on it can be carried straight across.
import ../geometry { Point, Spot, Triangle, point }

const degrees_a_pixel = 0.4

// `yaw` and `pitch` are in degrees. `focus` is at the middle of the picture, and `field` is how
// much of space fits across its shorter side.
pub data Camera { yaw: F64, pitch: F64, focus: Point, field: F64 }

// Turns the figure as if it had been dragged by so many pixels.
pub fn Camera.orbit(edit self, across: F64, down: F64) {
  @yaw += across * degrees_a_pixel
  @pitch = (@pitch + down * degrees_a_pixel).clamp(-85.0, 85.0)
}

pub fn Camera.zoom(edit self, factor: F64) { @field = (@field / factor).clamp(0.8, 5.0) }

// The camera's view in a picture of some size. `sight` points at the viewer.
pub type Lens {
  pub readonly right: Point,
  pub readonly up: Point,
  pub readonly sight: Point,
  pub readonly scale: F64,
  focus: Point,
  center: Spot,
}

pub fn Camera.lens(self, size: Spot) -> Lens {
  (yaw, pitch) = (@yaw.to_radians(), @pitch.to_radians())
  right = point(yaw.cos(), 0.0, yaw.sin())
  sight = point(-yaw.sin() * pitch.cos(), pitch.sin(), yaw.cos() * pitch.cos())
  scale = min(size.x, size.y) / @field
  Lens { right, up: sight.cross(right), sight, scale, focus: @focus, center: size / 2.0 }
}

// Gives x and y in pixels from the picture's top left corner, and z in pixels toward the viewer.
pub fn Lens.project(self, at: Point) -> Point {
  offset = (at - @focus) * @scale
  point(@center.x + offset.dot(@right), @center.y - offset.dot(@up), offset.dot(@sight))
}

// A point in space that's drawn at this pixel.
pub fn Lens.point_under(self, pixel: Spot) -> Point {
  offset = (pixel - @center) / @scale
  @focus + @right * offset.x - @up * offset.y
}

pub fn Lens.project_triangle(self, triangle: Triangle) -> Triangle {
  Triangle { a: @project(triangle.a), b: @project(triangle.b), c: @project(triangle.c) }
}
