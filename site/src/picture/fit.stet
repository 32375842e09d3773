// Fits a flat pattern into a picture, and finds what's under a pointer there.
import ../geometry { Spot, spot }
import ../pattern { Pattern }
import ./polygon { Polygon, contains, distance_to_line }
import ./print { flat_outline }

const margin = 14.0

// A crease can be picked from this many pixels away.
const reach = 10.0

pub type Fit { middle: Spot, center: Spot, scale: F64 }

pub fn Fit.new(pattern: Pattern, size: Spot) -> Fit {
  var low = pattern.corners[0].at, high = pattern.corners[0].at
  for corner in pattern.corners {
    low = low.min(corner.at)
    high = high.max(corner.at)
  }

  room = (size - spot(margin, margin) * 2.0).over(high - low)
  Fit { middle: low.mix(high, 0.5), center: size / 2.0, scale: max(1.0, min(room.x, room.y)) }
}

pub fn Fit.pixel_of(self, at: Spot) -> Spot {
  @center + (at - @middle).times(spot(@scale, -@scale))
}

pub fn Fit.place(self, shape: [Spot]) -> Polygon { shape.map(at => @pixel_of(at)) }

pub fn Fit.ends_of(self, pattern: Pattern, crease: Size) -> (Spot, Spot) {
  hinge = pattern.creases[crease].hinge
  (@pixel_of(pattern.corners[hinge.from].at), @pixel_of(pattern.corners[hinge.to].at))
}

pub fn Fit.face_at(self, pattern: Pattern, pixel: Spot) -> Size? {
  pattern.faces.find_where(face => contains(@place(flat_outline(pattern, face)), pixel))
}

pub fn Fit.crease_at(self, pattern: Pattern, pixel: Spot) -> Size? {
  distances = List.filled_by(pattern.creases.size, crease => {
    (from, to) = @ends_of(pattern, crease)
    distance_to_line(pixel, from, to)
  })

  nearest = try distances.min()
  if nearest > reach { return none }
  distances.find(nearest)
}
