// Paints the folded figure, under a lamp that's above the viewer's left shoulder.
import browser
import ../bench { Bench }
import ../geometry { Point, Spot, Triangle, point }
import ./brush { Pen }
import ./color { hex }
import ./layers { outline_of, painting_order }
import ./polygon { Polygon, carry }
import ./print { Side, flat_outline }

const shade = hex(0x2a1238)

// The direction of the lamp on the screen, where y runs down.
const lamp = point(-0.36, -0.62, 0.7).normalize_or_zero()

pub fn paint(pen: Pen, bench: Bench, size: Spot) {
  lens = bench.camera.lens(size)
  triangles = bench.rig.paper.triangles().map(triangle => lens.project_triangle(triangle))
  for layer in painting_order(triangles) {
    pen.save()
    for face in layer.cutouts { brush.mask(pen, outline_of(triangles[face])) }
    paint_face(pen, bench, layer.face, triangles[layer.face])
    pen.restore()
  }
}

fn paint_face(pen: Pen, bench: Bench, number: Size, triangle: Triangle) {
  pattern = bench.rig.paper.pattern
  (flat, outline) = (flat_outline(pattern, pattern.faces[number]), outline_of(triangle))

  // Projecting turns y over, and so the normal too.
  normal = triangle.normal()
  side = if normal.z < 0.0 { bench.prints[number].front } else { bench.prints[number].back }
  lit = max(0.0, normal.dot(lamp) * normal.z.sign())
  paint_side(pen, side, flat, outline, 0.5 * (1.0 - lit))
}

fn paint_side(pen: Pen, side: Side, flat: Polygon, outline: Polygon, darkness: F64) {
  brush.fill_seamless(pen, [outline], side.ground.toward(shade, darkness))
  for ink in side.inks {
    shapes = ink.shapes.map(shape => carry(shape, flat, outline))
    brush.fill_seamless(pen, shapes, ink.color.toward(shade, darkness))
  }
}
