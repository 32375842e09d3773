// Finds the places where one part of the paper is near another, so that they can be kept from
// passing through each other.
import ../geometry { Point, origin, point }
import ../pattern { Edge, Face, Pattern }
import ./equations { Lever }

// Layers push each other apart once they're this close.
pub const thickness = 0.004

// A corner that's over a face, or two edges that pass each other. `gap` is how far apart they were
// when they were found.
pub data Contact { levers: [Lever; 4], gap: F64 }

// The gap after a move, measured in the same direction. It's negative if they've gone through.
pub fn Contact.gap_in(self, points: [Point]) -> F64 {
  var gap = 0.0
  for lever in @levers { gap += lever.direction.dot(points[lever.corner]) }
  gap
}

// Returns every contact whose gap is less than `range`.
pub fn contacts_within(range: F64, pattern: Pattern, points: [Point]) -> List<Contact> {
  var found = List<Contact>()
  for face in pattern.faces {
    bounds = bounds_of(points[face.a], points[face.b], points[face.c], range)
    for corner, at in points {
      if face.has(corner) or not bounds.meets(Bounds { low: at, high: at }) { continue }
      if over_face(corner, face, points) is some(contact) and contact.gap < range {
        found.push(contact)
      }
    }
  }

  bounds = pattern.edges.map(
    edge => bounds_of(points[edge.from], points[edge.to], points[edge.to], range / 2.0)
  )
  for i, edge in pattern.edges {
    for j, other in pattern.edges[..i] {
      if share_a_corner(edge, other) or not bounds[i].meets(bounds[j]) { continue }
      if between_edges(edge, other, points) is some(contact) and contact.gap < range {
        found.push(contact)
      }
    }
  }

  found
}

// Whether any edge goes through a face. A fast move can do that with no contact to warn of it.
pub fn is_pierced(pattern: Pattern, points: [Point]) -> Bool {
  for face in pattern.faces {
    normal = (points[face.b] - points[face.a]).cross(points[face.c] - points[face.a])
    heights = points.map(at => normal.dot(at - points[face.a]))
    for edge in pattern.edges {
      (from, to) = (heights[edge.from], heights[edge.to])
      if from * to >= 0.0 or face.has(edge.from) or face.has(edge.to) { continue }
      crossing = points[edge.from].mix(points[edge.to], from / (from - to))
      if weights_in(face, crossing, points) is not none { return true }
    }
  }

  false
}

// It's none if the corner is off to one side, where the face's edges stand in for it.
fn over_face(corner: Size, face: Face, points: [Point]) -> Contact? {
  (b, c) = try weights_in(face, points[corner], points)
  contact_of([(corner, 1.0), (face.a, b + c - 1.0), (face.b, -b), (face.c, -c)], points)
}

// For a point that's over a face, how far it is toward the face's second and third corners.
fn weights_in(face: Face, at: Point, points: [Point]) -> (F64, F64)? {
  (to_b, to_c) = (points[face.b] - points[face.a], points[face.c] - points[face.a])
  offset = at - points[face.a]
  normal = to_b.cross(to_c)
  b = offset.cross(to_c).dot(normal) / normal.length_squared()
  c = to_b.cross(offset).dot(normal) / normal.length_squared()
  if b < 0.0 or c < 0.0 or b + c > 1.0 { return none }
  (b, c)
}

// Finds how far along each edge their closest points are.
fn between_edges(one: Edge, other: Edge, points: [Point]) -> Contact? {
  (u, v) = (points[one.to] - points[one.from], points[other.to] - points[other.from])
  offset = points[other.from] - points[one.from]
  normal = u.cross(v)
  is_parallel = normal.length_squared() < 1e-12
  crossing = if is_parallel { 0.0 } else { offset.cross(v).dot(normal) / normal.length_squared() }
  t = ((u * crossing.clamp(0.0, 1.0) - offset).dot(v) / v.length_squared()).clamp(0.0, 1.0)
  s = ((v * t + offset).dot(u) / u.length_squared()).clamp(0.0, 1.0)
  contact_of([(one.from, 1.0 - s), (one.to, s), (other.from, t - 1.0), (other.to, -t)], points)
}

// The weighted corners add up to the line from one closest point to the other.
fn contact_of(weights: [(Size, F64); 4], points: [Point]) -> Contact? {
  var line = origin
  for (corner, weight) in weights { line += points[corner] * weight }
  direction = try line.normalize()
  var levers = [Lever { corner: 0, direction }; 4]
  for i, (corner, weight) in weights { levers[i] = Lever { corner, direction: direction * weight } }
  Contact { levers, gap: line.length() }
}

fn share_a_corner(one: Edge, other: Edge) -> Bool {
  one.from == other.from or one.from == other.to or one.to == other.from or one.to == other.to
}

data Bounds { low: Point, high: Point }

fn bounds_of(a: Point, b: Point, c: Point, margin: F64) -> Bounds {
  padding = point(margin, margin, margin)
  Bounds { low: a.min(b).min(c) - padding, high: a.max(b).max(c) + padding }
}

fn Bounds.meets(self, other: Bounds) -> Bool {
  @low.x < other.high.x
    and other.low.x < @high.x
    and @low.y < other.high.y
    and other.low.y < @high.y
    and @low.z < other.high.z
    and other.low.z < @high.z
}
