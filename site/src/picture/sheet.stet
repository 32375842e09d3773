// Paints the flat pattern, dimmed so that its working creases stand out.
import browser
import ../bench { Bench }
import ../geometry { Spot }
import ../motion/spring { Spring }
import ../deflection { deflection_of }
import ./brush { Pen }
import ./color { Color, hex }
import ./fit { Fit }
import ./markers { hand_color, paint_pin }
import ./marks { match_color, paint_glow, tape_color, tape_on }
import ./polygon { disc }
import ./print { flat_outline }

const gloom = hex(0x261d4c)
const crease_color = hex(0xdfe3ff).faded(0.6)
const spring_color = hex(0xffffff)
const flex_color = hex(0xdfe3ff).faded(0.13)

pub fn paint(pen: Pen, bench: Bench, both_sides: Bool, size: Spot) {
  pattern = bench.rig.paper.pattern
  fit = Fit(pattern, size)
  paint_paper(pen, bench, fit)
  if bench.pointed_face is some(face) {
    brush.fill(pen, [fit.place(flat_outline(pattern, pattern.faces[face]))], match_color)
  }

  paint_lines(pen, bench, fit)
  for crease in 0..pattern.creases.size {
    (from, to) = fit.ends_of(pattern, crease)
    if deflection_of(bench.rig, crease) is some(deflection) {
      paint_glow(pen, from, to, deflection, 3.4)
    }
  }

  for face in pattern.faces {
    brush.fill(
      pen,
      tape_on(bench.rig.paper, face).map(piece => fit.place(piece)),
      tape_color,
      spill: 0.4,
    )
  }

  for crease, spring in bench.rig.springs {
    paint_spring(pen, spring, fit.ends_of(pattern, crease))
  }

  paint_outline(pen, fit.ends_of(pattern, bench.chosen))
  if bench.sides(bench.chosen, both_sides).twin is some(twin) {
    paint_outline(pen, fit.ends_of(pattern, twin))
  }

  paint_pin(pen, fit.pixel_of(pattern.corners[bench.rig.held].at), radius: 5.0)
  brush.ring(pen, fit.pixel_of(pattern.corners[bench.handle].at), 7.0, 2.0, hand_color)
}

fn paint_paper(pen: Pen, bench: Bench, fit: Fit) {
  pattern = bench.rig.paper.pattern
  side = bench.print.front
  brush.fill(
    pen,
    pattern.faces.map(face => fit.place(flat_outline(pattern, face))),
    dimmed(side.ground),
  )
  for ink in side.inks {
    brush.fill(pen, ink.shapes.map(shape => fit.place(shape)), dimmed(ink.color))
  }
}

fn dimmed(color: Color) -> Color { color.toward(gloom, 0.75) }

// As in a folder's diagram, a valley is dashed.
fn paint_lines(pen: Pen, bench: Bench, fit: Fit) {
  pattern = bench.rig.paper.pattern
  for flex in pattern.flexes {
    ends = fit.place([pattern.corners[flex.from].at, pattern.corners[flex.to].at])
    brush.line(pen, ends[0], ends[1], 1.0, flex_color)
  }

  for i, crease in pattern.creases {
    (from, to) = fit.ends_of(pattern, i)
    if crease.angle > 0.0 { pen.set_line_dash([4.0, 4.0]) }
    brush.line(pen, from, to, 1.2, crease_color)
    pen.set_line_dash(List<F64>())
  }
}

fn paint_outline(pen: Pen, ends: (Spot, Spot)) { brush.loop_round(pen, ends, 9.0, 1.5, hand_color) }

// A stiffened crease has stitches across it, and a pressed one has a dot.
fn paint_spring(pen: Pen, spring: Spring, ends: (Spot, Spot)) {
  (from, to) = ends
  if spring.stiffness > 1 {
    across = (to - from).perpendicular().normalize_or_zero() * 5.0
    for share in [0.2, 0.35, 0.65, 0.8] {
      brush.line(pen, from.mix(to, share) - across, from.mix(to, share) + across, 1.6, spring_color)
    }
  }

  if spring.pressed_to is not none {
    brush.fill(pen, [disc(from.mix(to, 0.5), 4.5)], spring_color)
  }
}
