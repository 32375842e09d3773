// The sides of a thin face all run nearly the same way, so their springs hardly keep it from
// stretching across itself. Two ribs do, which make an even triangle with its longest side.
import ../geometry { spot }
import ../pattern { Face, Fiber, Pattern }

// A face is thin if its height is less than this share of its longest side.
const thin = 0.45

// `span` is the length of the face's longest side.
pub data Rib { fiber: Fiber, span: F64 }

pub fn ribs_of(pattern: Pattern) -> List<Rib> {
  pattern.faces.flat_map(face => ribs_across(pattern, face))
}

fn ribs_across(pattern: Pattern, face: Face) -> List<Rib> {
  sides = face.sides().map(side => pattern.corners[side.to].at - pattern.corners[side.from].at)
  longest = sides.max_by(side => side.length()) else panic("a face has sides")
  span = longest.length()
  height = sides[0].cross(sides[1]) / span
  if height >= thin * span { return [] }
  [60.0.to_radians(), 120.0.to_radians()].map(angle => Rib {
    fiber: pattern.fiber_along(face, (longest / span).rotate(spot(angle.cos(), angle.sin()))),
    span,
  })
}
