// A crease pattern: a flat sheet that's divided into triangles. Its parts refer to corners by their
// positions in `Pattern.corners`.
import ./geometry { Point, Spot, fold_angle }

pub data Corner { name: Text, at: Spot }

// Three corners, counterclockwise.
pub data Face { a: Size, b: Size, c: Size }

pub data Edge { from: Size, to: Size }

// An edge that two faces share. `left` and `right` are their other corners.
pub data Hinge { from: Size, to: Size, left: Size, right: Size }

// A line of length 1 that runs some way across a face. It's `toward_b` times the side from the
// face's first corner to its second, plus `toward_c` times the side to its third.
pub data Fiber { face: Face, toward_b: F64, toward_c: F64 }

// A hinge that has been folded. `angle` is how far, as `fold_angle` measures it. `twin` is the
// position in `Pattern.creases` of its mirror image.
pub data Crease { name: Text, hinge: Hinge, angle: F64, twin: Size? }

// `flexes` are the hinges that were never creased. They run across flat panels, which bend a little
// along them.
pub type Pattern {
  pub readonly corners: List<Corner>,
  pub readonly faces: List<Face>,
  pub readonly edges: List<Edge>,
  pub readonly creases: List<Crease>,
  pub readonly flexes: List<Hinge>,
}
  claim every face in @faces { face.is_within(@corners.size) }
  claim every crease in @creases { crease.hinge.is_within(@corners.size) }

pub fn Pattern.new(
  take corners: List<Corner>,
  take faces: List<Face>,
  take creases: List<Crease>,
) -> Pattern {
  require faces.all(face => face.is_within(corners.size))
  require creases.all(crease => crease.hinge.is_within(corners.size))

  edges = edges_of(faces)
  flexes = edges
    .filter(edge => not creases.any(crease => edge.joins(crease.hinge.from, crease.hinge.to)))
    .filter_map(edge => hinge_along(faces, edge.from, edge.to))
  Pattern { corners, faces, edges, creases, flexes }
}

// How far apart two corners are on the flat sheet.
pub fn Pattern.span(self, from: Size, to: Size) -> F64 {
  (@corners[to].at - @corners[from].at).length()
}

// `way` is a direction on the flat sheet, with a length of 1.
pub fn Pattern.fiber_along(self, face: Face, way: Spot) -> Fiber {
  start = @corners[face.a].at
  (to_b, to_c) = (@corners[face.b].at - start, @corners[face.c].at - start)
  area = to_b.cross(to_c)
  Fiber { face, toward_b: way.cross(to_c) / area, toward_c: to_b.cross(way) / area }
}

pub fn Pattern.crease_along(self, edge: Edge) -> Size? {
  @creases.find_where(crease => edge.joins(crease.hinge.from, crease.hinge.to))
}

// These two are for names that are written in the source, so a wrong one is a bug.
pub fn Pattern.corner_named(self, name: Str) -> Size {
  @corners.find_where(corner => corner.name == name) else panic("no corner is called {name}")
}

pub fn Pattern.crease_named(self, name: Str) -> Size {
  @creases.find_where(crease => crease.name == name) else panic("no crease is called {name}")
}

// An angle as a folder would give it: 0° is flat and 180° is shut, for a mountain as for a valley.
pub fn Crease.degrees_of(self, angle: F64) -> Int {
  (angle * @angle.sign()).to_degrees().round().to_int_clamped(-180, 180)
}

pub fn Face.is_within(self, count: Size) -> Bool { @a < count and @b < count and @c < count }

pub fn Face.has(self, corner: Size) -> Bool { corner == @a or corner == @b or corner == @c }

pub fn Face.sides(self) -> [Edge; 3] {
  [Edge { from: @a, to: @b }, Edge { from: @b, to: @c }, Edge { from: @c, to: @a }]
}

// The third corner, if one of the face's sides runs from `from` to `to`.
pub fn Face.corner_left_of(self, from: Size, to: Size) -> Size? {
  if (@a, @b) == (from, to) { return @c }
  if (@b, @c) == (from, to) { return @a }
  if (@c, @a) == (from, to) { return @b }
  none
}

pub fn Edge.joins(self, one: Size, other: Size) -> Bool {
  (@from == one and @to == other) or (@from == other and @to == one)
}

pub fn Hinge.is_within(self, count: Size) -> Bool {
  @from < count and @to < count and @left < count and @right < count
}

// The hinge's fold angle, when the corners are at `points`.
pub fn Hinge.angle_in(self, points: [Point]) -> F64 {
  fold_angle(points[@from], points[@to], points[@left], points[@right])
}

// How the fiber runs through space, when the corners are at `points`.
pub fn Fiber.line_in(self, points: [Point]) -> Point {
  start = points[@face.a]
  (points[@face.b] - start) * @toward_b + (points[@face.c] - start) * @toward_c
}

// It's none if the edge is on the sheet's border.
pub fn hinge_along(faces: [Face], from: Size, to: Size) -> Hinge? {
  left = try faces.filter_map(face => face.corner_left_of(from, to)).first()
  right = try faces.filter_map(face => face.corner_left_of(to, from)).first()
  Hinge { from, to, left, right }
}

fn edges_of(faces: [Face]) -> List<Edge> {
  var edges = List<Edge>()
  for face in faces {
    for side in face.sides() {
      if not edges.any(edge => edge.joins(side.from, side.to)) { edges.push(side) }
    }
  }

  edges
}
