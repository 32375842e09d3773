// Finds what a pointer is aiming at on the folded figure. The pin and the pulled corner's ring are
// drawn over the paper, so either can be picked even when its corner is hidden.
import ./geometry { Point, Spot, Triangle }
import ./paper { Paper }
import ./picture/camera { Lens }
import ./picture/layers { depth_at, face_at }

// A corner that shows can be picked from this many pixels away.
const reach = 24.0

// A marked corner comes before any other, so it's picked only from closer by.
const mark_reach = 0.6 * reach

// The ring round the pulled corner reaches this many pixels from it.
pub const ring_radius = 14.0

// A corner that's no more than this many pixels under a layer still counts as showing.
const shallow = 3.0

// The corners that have the pin and the ring.
pub data Marks { held: Size, handle: Size }

// The corner that a press would take. It's the held one only if the press is on the pin.
pub fn corner_to_take(paper: Paper, marks: Marks, lens: Lens, pointer: Spot) -> Size? {
  scene = Scene.of(paper, lens, pointer)
  marked = [marks.handle, marks.held]
    .filter(corner => scene.distance_to(corner) <= mark_reach)
    .min_by(corner => scene.distance_to(corner))
  if marked is not none { return marked }
  scene.nearest_corner(paper, except: marks.held)
}

// The corner that the pin would go into. Inside the ring that's the handle, unless the pin's own
// corner or one that shows is nearer.
pub fn corner_for_pin(paper: Paper, marks: Marks, lens: Lens, pointer: Spot) -> Size? {
  scene = Scene.of(paper, lens, pointer)
  (to_held, to_handle) = (scene.distance_to(marks.held), scene.distance_to(marks.handle))
  if to_handle <= min(ring_radius, to_held) and not scene.shows_corner_within(to_handle) {
    return marks.handle
  }

  if to_held <= mark_reach { return marks.held }
  scene.nearest_corner(paper)
}

pub fn face_under(paper: Paper, lens: Lens, pointer: Spot) -> Size? {
  face_at(drawn_faces(paper, lens), pointer)
}

fn drawn_faces(paper: Paper, lens: Lens) -> List<Triangle> {
  paper.triangles().map(triangle => lens.project_triangle(triangle))
}

// The figure as it's drawn, and a pointer over it.
data Scene { corners: List<Point>, faces: List<Triangle>, pointer: Spot }

fn Scene.of(paper: Paper, lens: Lens, pointer: Spot) -> Scene {
  Scene {
    corners: paper.points.map(at => lens.project(at)),
    faces: drawn_faces(paper, lens),
    pointer,
  }
}

fn Scene.distance_to(self, corner: Size) -> F64 { (@corners[corner].xy() - @pointer).length() }

fn Scene.shows(self, corner: Size) -> Bool {
  at = @corners[corner]
  face = face_at(@faces, at.xy()) else return true
  depth_at(@faces[face], at.xy()) <= at.z + shallow
}

fn Scene.numbers(self) -> List<Size> { List<Size>.filled_by(@corners.size, i => i) }

fn Scene.shows_corner_within(self, pixels: F64) -> Bool {
  @numbers().any(corner => @distance_to(corner) < pixels and @shows(corner))
}

// The nearest corner that shows and is within reach, or else the nearest corner of the face that's
// under the pointer. It's never `except`.
fn Scene.nearest_corner(self, paper: Paper, except: Size? = none) -> Size? {
  nearest_first = @numbers().filter(i => i != except).sorted_by(i => @distance_to(i))
  near = nearest_first.first_where(i => @distance_to(i) <= reach and @shows(i))
  if near is not none { return near }
  face = paper.pattern.faces[try face_at(@faces, @pointer)]
  nearest_first.first_where(i => face.has(i))
}
