// Finds what a pointer is aiming at on the folded figure.
import ./geometry { Point, Spot, Triangle }
import ./paper { Paper }
import ./picture/camera { Lens }
import ./picture/layers { depth_at, face_at }

// A corner can be picked from this many pixels away.
pub const reach = 24.0

// The ring round the pulled corner reaches this many pixels from it.
pub const ring_radius = 14.0

// A corner that's no more than this many pixels under a layer still counts as showing.
const shallow = 3.0

// The nearest corner that shows and is within reach, or else the nearest corner of the face that's
// under the pointer. It's never `except`.
pub fn corner_at(paper: Paper, lens: Lens, pointer: Spot, except: Size? = none) -> Size? {
  points = paper.points.map(at => lens.project(at))
  triangles = paper.triangles().map(triangle => lens.project_triangle(triangle))
  distances = points.map(at => (at.xy() - pointer).length())
  nearest_first =
    List<Size>.filled_by(points.size, i => i).filter(i => i != except).sorted_by(i => distances[i])

  near = nearest_first.first_where(i => distances[i] <= reach and is_showing(points[i], triangles))
  if near is not none { return near }
  face = paper.pattern.faces[try face_at(triangles, pointer)]
  nearest_first.first_where(i => face.has(i))
}

// Whether any corner that shows is nearer to the pointer than so many pixels.
pub fn shows_corner_within(paper: Paper, lens: Lens, pointer: Spot, distance: F64) -> Bool {
  triangles = paper.triangles().map(triangle => lens.project_triangle(triangle))
  points = paper.points.map(at => lens.project(at))
  points.any(at => (at.xy() - pointer).length() < distance and is_showing(at, triangles))
}

pub fn face_under(paper: Paper, lens: Lens, pointer: Spot) -> Size? {
  face_at(paper.triangles().map(triangle => lens.project_triangle(triangle)), pointer)
}

// `at` and the triangles have been projected.
fn is_showing(at: Point, triangles: [Triangle]) -> Bool {
  face = face_at(triangles, at.xy()) else return true
  depth_at(triangles[face], at.xy()) <= at.z + shallow
}
