// Paints the folded figure.
import browser
import ../bench { Bench }
import ../geometry { Point, Spot, Triangle, point }
import ../deflection { deflection_of }
import ./brush { Pen }
import ./camera { Lens }
import ./color { hex }
import ./layers { outline_of, painting_order }
import ./light { exposure_of, lit, shadows_on }
import ./marks { match_color, paint_glow, tape_color, tape_on }
import ./polygon { Polygon, carry }
import ./print { flat_outline }

const shadow_color = hex(0x45142a)
const edge_color = hex(0x3a1420).faded(0.3)
const chosen_color = hex(0xffffff)
const floor_shadow_color = hex(0x080a1c).faded(0.5)

pub fn paint(pen: Pen, bench: Bench, lens: Lens) {
  paint_floor_shadow(pen, bench, lens)

  triangles = bench.rig.paper.triangles().map(triangle => lens.project_triangle(triangle))
  shadows = shadows_on(triangles)
  for layer in painting_order(triangles) {
    pen.save()
    for face in layer.cutouts { brush.mask(pen, outline_of(triangles[face])) }
    paint_face(pen, bench, layer.face, triangles[layer.face], shadows[layer.face])
    paint_sides(pen, bench, layer.face, outline_of(triangles[layer.face]))
    pen.restore()
  }
}

fn paint_floor_shadow(pen: Pen, bench: Bench, lens: Lens) {
  // The floor is low enough to clear a handle that's pulled down.
  lowest = bench.rig.home.map(at => at.y).min() else 0.0
  floor = lowest + min(-0.2, 0.7 * bench.figure.stroke().y)
  outlines = bench.rig.paper.triangles().map(triangle => {
    [triangle.a, triangle.b, triangle.c].map(at => lens.project(point(at.x, floor, at.z)).xy())
  })

  brush.fill_blurred(pen, outlines, 0.07 * lens.scale, floor_shadow_color)
}

fn paint_face(pen: Pen, bench: Bench, number: Size, triangle: Triangle, shadows: [Polygon]) {
  pattern = bench.rig.paper.pattern
  (flat, outline) = (flat_outline(pattern, pattern.faces[number]), outline_of(triangle))

  // Projecting turns y over, and so the normal too.
  side = if triangle.normal().z < 0.0 {
    bench.print.faces[number].front
  } else {
    bench.print.faces[number].back
  }

  exposure = exposure_of(triangle)

  // Each fill spills over its edges, so that no seam shows between faces, and no ground round ink.
  brush.fill(pen, [outline], lit(side.ground, exposure), spill: 0.3)
  for ink in side.inks {
    shapes = ink.shapes.map(shape => carry(shape, flat, outline))
    brush.fill(pen, shapes, lit(ink.color, exposure), spill: 0.8)
  }

  tape = tape_on(bench.rig.paper, pattern.faces[number]).map(piece => carry(piece, flat, outline))
  brush.fill(pen, tape, lit(tape_color, exposure), spill: 0.8)
  brush.fill(pen, shadows, shadow_color.faded(0.3 * exposure))
  if bench.pointed_face == number { brush.fill(pen, [outline], match_color) }
}

// Outlines the creases and the sheet's border, but not the flexes, which real paper doesn't show.
fn paint_sides(pen: Pen, bench: Bench, number: Size, outline: Polygon) {
  pattern = bench.rig.paper.pattern
  for i, side in pattern.faces[number].sides() {
    if pattern.flexes.any(flex => side.joins(flex.from, flex.to)) { continue }
    (from, to) = (outline[i], outline[(i + 1) % 3])
    brush.line(pen, from, to, 1.0, edge_color)

    crease = pattern.crease_along(side) else continue
    if deflection_of(bench.rig, crease) is some(deflection) {
      paint_glow(pen, from, to, deflection, 1.3)
    }

    if crease == bench.chosen { brush.line(pen, from, to, 2.0, chosen_color) }
  }
}
