// The marks that are painted alike on the folded figure and on its flat pattern.
import browser
import ../geometry { Spot }
import ../paper { Paper }
import ../pattern { Face }
import ../deflection { Deflection }
import ./brush { Pen }
import ./color { hex }
import ./polygon { Polygon, clip }
import ./print { flat_outline }

pub const opening_color = hex(0xffc94d)
pub const closing_color = hex(0x5cc8ff)

pub const tape_color = hex(0x3d7bff)

const tape_width = 0.085

// It's laid over the face that's pointed at.
pub const match_color = hex(0xb6ffb0).faded(0.8)

// A bright core in a soft halo. `width` is the core's at its brightest.
pub fn paint_glow(pen: Pen, from: Spot, to: Spot, deflection: Deflection, width: F64) {
  color = if deflection.is_opening { opening_color } else { closing_color }
  brightness = deflection.brightness()
  brush.line(pen, from, to, 3.6 * width * brightness, color.faded(0.22 * brightness))
  brush.line(
    pen,
    from,
    to,
    width * (0.4 + 0.6 * brightness),
    color.faded(min(1.0, 1.5 * brightness)),
  )
}

// The pieces of tape that lie on a face, in the coordinates of the flat pattern.
pub fn tape_on(paper: Paper, face: Face) -> List<Polygon> {
  var pieces = List<Polygon>()
  for side in face.sides() {
    crease = paper.pattern.crease_along(side) else continue
    if paper.tapes[crease] is none { continue }
    (from, to) = (paper.pattern.corners[side.from].at, paper.pattern.corners[side.to].at)
    (start, end) = (from.mix(to, 0.15), from.mix(to, 0.85))
    across = (to - from).perpendicular().normalize_or_zero() * (tape_width / 2.0)
    strip = [start - across, end - across, end + across, start + across]
    pieces.push(clip(strip, flat_outline(paper.pattern, face)))
  }

  pieces
}
