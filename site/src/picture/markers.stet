// Paints the pin and the hand over the folded figure.
import browser
import ../bench { Bench }
import ../geometry { Spot, spot }
import ../picking { ring_radius }
import ./brush { Pen }
import ./camera { Lens }
import ./color { hex }
import ./polygon { disc }

pub const pin_color = hex(0x4fd6c4)
pub const hand_color = hex(0xffffff)
const taut_color = hex(0xff9cbe)
const outline_color = hex(0x11152a)

// A ring's line runs just inside its edge.
const ring_line = ring_radius - 1.0

pub fn paint(pen: Pen, bench: Bench, lens: Lens) {
  paint_hand(pen, bench, lens)
  if bench.pin_target(lens) is some(corner) {
    brush.ring(pen, bench.pixel_of(corner, lens), ring_line, 2.5, pin_color)
  }

  pin = if bench.hand is :carrying_pin(_, at) { at } else { bench.pixel_of(bench.rig.held, lens) }
  paint_pin(pen, pin)
  brush.label(pen, "hold", pin + spot(0.0, 26.0), pin_color)
}

// A thread runs from the corner to the hand, and shows how far the paper is being left behind.
fn paint_hand(pen: Pen, bench: Bench, lens: Lens) {
  corner = bench.pixel_of(bench.handle, lens)
  color = if bench.rig.is_taut() { taut_color } else { hand_color }
  if bench.rig.pull is some(pull) {
    at = bench.rig.paper.points[pull.corner]
    hand = lens.project(at + pull.lag_from(at)).xy()
    brush.line(pen, corner, hand, 2.0, color)
    brush.fill(pen, [disc(hand, 5.0)], color)
  }

  brush.fill(pen, [disc(corner, ring_line)], color.faded(0.2))
  brush.ring(pen, corner, ring_line, 2.0, color)
  brush.label(pen, "pull", corner - spot(0.0, 28.0), color)
}

pub fn paint_pin(pen: Pen, at: Spot, radius: F64 = 9.0) {
  brush.fill(pen, [disc(at, radius + 2.0)], outline_color)
  brush.fill(pen, [disc(at, radius)], pin_color)
  brush.fill(pen, [disc(at - spot(0.35, 0.35) * radius, 0.28 * radius)], hand_color.faded(0.85))
}
