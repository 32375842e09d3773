// Works out which faces hide which, since a 2D canvas has no notion of depth. The triangles here
// have been projected, so z is toward the viewer.
import ../geometry { Spot, Triangle }
import ./polygon { Polygon, center_of, clip, contains, signed_area, weights_in }

// Faces that only meet along an edge overlap by less than this many square pixels.
const least_overlap = 0.05

// The face `upper` is in front of `lower`, all over `area`.
pub data Cover { upper: Size, lower: Size, area: Polygon }

// A face to paint. It has to be painted round its `cutouts`, which are faces in front of it that
// were painted first.
pub data Layer { face: Size, cutouts: List<Size> }

pub fn outline_of(triangle: Triangle) -> Polygon {
  [triangle.a.xy(), triangle.b.xy(), triangle.c.xy()]
}

pub fn depth_at(triangle: Triangle, at: Spot) -> F64 {
  (b, c) = weights_in(outline_of(triangle), at)
  triangle.a.z + (triangle.b.z - triangle.a.z) * b + (triangle.c.z - triangle.a.z) * c
}

// Faces never pass through each other, so one spot in an overlap decides for all of it.
pub fn covers_among(triangles: [Triangle]) -> List<Cover> {
  outlines = triangles.map(outline_of)
  lows = outlines.map(it => it[0].min(it[1]).min(it[2]))
  highs = outlines.map(it => it[0].max(it[1]).max(it[2]))
  var covers = List<Cover>()
  for i in 0..triangles.size {
    for j in 0..i {
      if not is_before(lows[i], highs[j]) or not is_before(lows[j], highs[i]) { continue }
      area = clip(outlines[i], outlines[j])
      if signed_area(area).abs() < least_overlap { continue }
      middle = center_of(area)
      is_upper = depth_at(triangles[i], middle) > depth_at(triangles[j], middle)
      covers.push(
        if is_upper {
          Cover { upper: i, lower: j, area }
        } else {
          Cover { upper: j, lower: i, area }
        }
      )
    }
  }

  covers
}

fn is_before(low: Spot, high: Spot) -> Bool { low.x < high.x and low.y < high.y }

// Orders the faces from back to front. Folded flaps often overlap in a ring, where no order is
// right, and that's what cutouts are for.
pub fn painting_order(triangles: [Triangle]) -> List<Layer> {
  var above = triangles.map(_ => List<Size>()), unpainted_below = triangles.map(_ => 0)
  for cover in covers_among(triangles) {
    above[cover.lower].push(cover.upper)
    unpainted_below[cover.upper] += 1
  }

  var waiting = List<Size>.filled_by(triangles.size, i => i), layers = List<Layer>()
  while waiting.min_by(face => unpainted_below[face]) is some(first) {
    face: Size = copy first
    waiting.retain(other => other != face)
    for upper in above[face] { unpainted_below[upper] -= 1 }
    layers.push(Layer { face, cutouts: above[face].filter(upper => not waiting.has(upper)) })
  }

  layers
}

// The face that's seen at a spot.
pub fn face_at(triangles: [Triangle], at: Spot) -> Size? {
  List<Size>
    .filled_by(triangles.size, i => i)
    .filter(face => contains(outline_of(triangles[face]), at))
    .max_by(face => depth_at(triangles[face], at))
}
