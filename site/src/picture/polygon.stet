// Convex polygons in a plane, each given by its corners in order.
import math { tau }
import ../geometry { Spot, spot }

pub type Polygon = List<Spot>

// It's positive if the corners run from the x axis toward the y axis.
pub fn signed_area(polygon: [Spot]) -> F64 {
  var twice = 0.0
  for i, corner in polygon { twice += corner.cross(polygon[(i + 1) % polygon.size]) }
  twice / 2.0
}

pub fn center_of(polygon: [Spot]) -> Spot {
  var total = spot(0.0, 0.0)
  for corner in polygon { total += corner }
  total / F64(polygon.size)
}

pub fn contains(polygon: [Spot], at: Spot) -> Bool {
  turn = signed_area(polygon)
  for i, corner in polygon {
    if (polygon[(i + 1) % polygon.size] - corner).cross(at - corner) * turn <= 0.0 { return false }
  }

  true
}

// The part of `polygon` that's inside `window`. It's empty if there's none.
pub fn clip(polygon: [Spot], window: [Spot]) -> Polygon {
  turn = signed_area(window).sign()
  var kept: Polygon = polygon
  for i, start in window {
    kept = keep_left(kept, start, (window[(i + 1) % window.size] - start) * turn)
  }

  kept
}

fn keep_left(polygon: [Spot], start: Spot, direction: Spot) -> Polygon {
  var kept = Polygon()
  for i, corner in polygon {
    next = polygon[(i + 1) % polygon.size]
    (here, there) = (direction.cross(corner - start), direction.cross(next - start))
    if here >= 0.0 { kept.push(corner) }
    if here * there < 0.0 { kept.push(corner.mix(next, here / (here - there))) }
  }

  kept
}

// How far a spot is toward a triangle's second corner, and toward its third.
pub fn weights_in(triangle: [Spot], at: Spot) -> (F64, F64) {
  (to_b, to_c, offset) = (triangle[1] - triangle[0], triangle[2] - triangle[0], at - triangle[0])
  (offset.cross(to_c) / to_b.cross(to_c), to_b.cross(offset) / to_b.cross(to_c))
}

// Takes a shape that's drawn on one triangle to the same place on another.
pub fn carry(shape: [Spot], from: [Spot], to: [Spot]) -> Polygon {
  shape.map(at => {
    (b, c) = weights_in(from, at)
    to[0] + (to[1] - to[0]) * b + (to[2] - to[0]) * c
  })
}

pub fn distance_to_line(at: Spot, from: Spot, to: Spot) -> F64 {
  along = ((at - from).dot(to - from) / (to - from).length_squared()).clamp(0.0, 1.0)
  (at - from.mix(to, along)).length()
}

// `reach` runs from the center to the end of the long axis.
pub fn oval(center: Spot, reach: Spot, roundness: F64, sides: Size) -> Polygon {
  List.filled_by(sides, i => {
    angle = tau * F64(i) / F64(sides)
    center + reach * angle.cos() + reach.perpendicular() * (roundness * angle.sin())
  })
}

pub fn disc(center: Spot, radius: F64) -> Polygon { oval(center, spot(radius, 0.0), 1.0, 40) }
