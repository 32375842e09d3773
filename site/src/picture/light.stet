// A lamp above the viewer's left shoulder, and the shadows that the figure casts on itself. The
// triangles here have been projected, so y runs down and z is toward the viewer.
import ../geometry { Point, Triangle, point }
import ./color { Color }
import ./layers { covers_among, outline_of }
import ./polygon { Polygon, carry }

const lamp = point(-0.52, -0.48, 0.7).normalize_or_zero()

// How squarely the lamp shines on the side of a face that the viewer sees, from 0 to 1.
pub fn exposure_of(triangle: Triangle) -> F64 {
  normal = triangle.normal()
  max(0.0, normal.dot(lamp) * normal.z.sign())
}

// Light that has been through paper is warm, so a dim face loses more green and blue than red.
pub fn lit(color: Color, exposure: F64) -> Color {
  dimness = (1.0 - exposure).pow(1.5)
  Color {
    red: color.red * (1.0 - 0.27 * dimness),
    green: color.green * (1.0 - 0.4 * dimness),
    blue: color.blue * (1.0 - 0.46 * dimness),
  }
}

// For each face, the parts of it on the screen that other faces hide from the lamp.
pub fn shadows_on(triangles: [Triangle]) -> List<List<Polygon>> {
  from_lamp = triangles.map(it => Triangle {
    a: seen_from_lamp(it.a),
    b: seen_from_lamp(it.b),
    c: seen_from_lamp(it.c),
  })

  var shadows = triangles.map(_ => List<Polygon>())
  for cover in covers_among(from_lamp) {
    face = cover.lower
    shadows[face].push(carry(cover.area, outline_of(from_lamp[face]), outline_of(triangles[face])))
  }

  shadows
}

// Slides a point along the lamp's rays until it's level with the screen, and keeps its depth.
fn seen_from_lamp(at: Point) -> Point { Point.of((at - lamp * (at.z / lamp.z)).xy(), at.z) }
