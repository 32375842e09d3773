// The marks that are painted alike on the folded figure and on its flat pattern.
import browser
import ../geometry { Spot }
import ../work { Work }
import ./brush { Pen }
import ./color { hex }

pub const opening_color = hex(0xffc94d)
pub const closing_color = hex(0x5cc8ff)

// It's laid over the face that's pointed at.
pub const match_color = hex(0xb6ffb0).faded(0.8)

// A bright core in a soft halo. `width` is the core's at its brightest.
pub fn paint_glow(pen: Pen, from: Spot, to: Spot, work: Work, width: F64) {
  color = if work.is_opening { opening_color } else { closing_color }
  brightness = work.brightness()
  brush.line(pen, from, to, 3.6 * width * brightness, color.faded(0.22 * brightness))
  brush.line(
    pen,
    from,
    to,
    width * (0.4 + 0.6 * brightness),
    color.faded(min(1.0, 1.5 * brightness)),
  )
}
