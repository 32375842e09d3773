// Proposes where the corners will be a moment from now. The paper is very stiff, so the forces are
// balanced at the end of that moment, and not at its start, which keeps it from shaking.
import ../geometry { Point, axes, middle_of }
import ./contacts { Contact, thickness }
import ./equations { Equations, Lever }
import ./hinges { Swing, continued_from, levers_of, swing_of }
import ./rig { Pull, Rig }

// The unit of stiffness is that of a plain crease of length 1.
const edge_stiffness = 200_000.0
const rib_stiffness = 150_000.0
const flex_stiffness = 30.0
const stop_stiffness = 3_000.0
const contact_stiffness = 100_000.0
const tape_stiffness = 40_000.0
const pin_stiffness = 100_000.0
const hand_stiffness = 600.0
const brace_stiffness = 15_000.0

// A panel that was never creased bends only this far.
const flex_swing = swing_of(0.0, 12.0.to_radians())

// The pin lets the whole figure lean a little, by about this many radians, and then holds firm.
const free_lean = 0.2
const lean_stiffness = 600.0
const lean_stop_stiffness = 20_000.0
const righting_stiffness = 200.0

// These are shared out among the corners.
const mass = 0.3
const air_drag = 2.4

// The hand leads its corner by no more than this, which limits its speed and its force.
pub const hand_lead = 0.06

// The grip that pulls as hard as the brace does with a sag of 1.
pub const grip_per_sag = brace_stiffness / (hand_stiffness * hand_lead)

const most_rounds = 8
const longest_move = 0.08
const settled_move = 0.0005

pub fn propose(rig: Rig, contacts: [Contact], seconds: F64) -> List<Point> {
  // Corners mostly keep going as they were, so starting there saves about half of the rounds.
  var guess = List.filled_by(rig.home.size, i => rig.paper.points[i] + rig.velocities[i] * seconds)
  drag = rig.crease_drag() / seconds
  for _ in 0..most_rounds {
    var equations = Equations(guess.size)
    add_inertia(edit equations, rig, guess, seconds)
    add_edges(edit equations, rig, guess)
    add_ribs(edit equations, rig, guess)
    add_creases(edit equations, rig, guess, drag)
    add_flexes(edit equations, rig, guess)
    add_contacts(edit equations, contacts, guess)
    add_pin(edit equations, rig, guess)
    if rig.felt_pull() is some(pull) {
      add_hand(edit equations, rig, guess, pull)
      add_brace(edit equations, rig, guess, pull)
    }

    moves = equations.solve()
    farthest = moves.map(move => move.length()).max() else 0.0
    share = min(1.0, longest_move / farthest)
    for i, move in moves { guess[i] += move * share }
    if farthest < settled_move { break }
  }

  guess
}

fn add_inertia(edit equations: Equations, rig: Rig, guess: [Point], seconds: F64) {
  count = F64(guess.size)
  for i, start in rig.paper.points {
    coasted = start + rig.velocities[i] * seconds
    equations.add_tether(mass / count / (seconds * seconds), i, coasted - guess[i])
    equations.add_tether(air_drag / count / seconds, i, start - guess[i])
  }
}

fn add_edges(edit equations: Equations, rig: Rig, guess: [Point]) {
  for edge in rig.paper.pattern.edges {
    span = rig.paper.pattern.span(edge.from, edge.to)
    line = guess[edge.to] - guess[edge.from]
    direction = line.normalize_or_zero()
    equations.add_spring(edge_stiffness / span, line.length() - span, [
      Lever { corner: edge.to, direction },
      Lever { corner: edge.from, direction: -direction },
    ])

    // A taut edge also resists being moved sideways, as a string does.
    strain = (rig.paper.points[edge.to] - rig.paper.points[edge.from]).length() / span - 1.0
    if strain > 0.0 {
      equations.add_link(edge_stiffness / span * strain, edge.from, edge.to)
    }
  }
}

fn add_ribs(edit equations: Equations, rig: Rig, guess: [Point]) {
  for rib in rig.ribs {
    (face, b, c) = (rib.fiber.face, rib.fiber.toward_b, rib.fiber.toward_c)
    (a, stiffness) = (-b - c, rib_stiffness * rib.span)
    line = rib.fiber.line_in(guess)
    direction = line.normalize_or_zero()
    equations.add_spring(stiffness, line.length() - 1.0, [
      Lever { corner: face.a, direction: direction * a },
      Lever { corner: face.b, direction: direction * b },
      Lever { corner: face.c, direction: direction * c },
    ])

    // A taut rib resists being moved sideways too. Together, these links resist just that.
    tension = stiffness * (rib.fiber.line_in(rig.paper.points).length() - 1.0)
    if tension > 0.0 {
      equations.add_link(-tension * a * b, face.a, face.b)
      equations.add_link(-tension * a * c, face.a, face.c)
      equations.add_link(-tension * b * c, face.b, face.c)
    }
  }
}

// Over one tick, `drag` acts as a spring that holds each crease at the angle that it had.
fn add_creases(edit equations: Equations, rig: Rig, guess: [Point], drag: F64) {
  for i, crease in rig.paper.pattern.creases {
    start = rig.paper.angle_of(i)
    angle = continued_from(start, crease.hinge.angle_in(guess))
    levers = levers_of(crease.hinge, guess)
    if rig.paper.tapes[i] is some(taped_at) {
      equations.add_spring(tape_stiffness, angle - taped_at, levers)
      continue
    }

    spring = rig.springs[i]
    length = rig.paper.pattern.span(crease.hinge.from, crease.hinge.to)
    stiffness = spring.firmness() * length * rig.effort.vigor
    goal = spring.goal(crease) + (start - spring.goal(crease)) * drag / (stiffness + drag)
    equations.add_spring(stiffness + drag, angle - goal, levers)
    add_stops(edit equations, angle, rig.swing_of(i), levers)
  }
}

fn add_flexes(edit equations: Equations, rig: Rig, guess: [Point]) {
  for flex in rig.paper.pattern.flexes {
    (angle, levers) = (flex.angle_in(guess), levers_of(flex, guess))
    length = rig.paper.pattern.span(flex.from, flex.to)
    equations.add_spring(flex_stiffness * length, angle, levers)
    add_stops(edit equations, angle, flex_swing, levers)
  }
}

fn add_stops(edit equations: Equations, angle: F64, swing: Swing, levers: [Lever]) {
  excess = angle - angle.clamp(swing.low, swing.high)
  if excess != 0.0 { equations.add_spring(stop_stiffness, excess, levers) }
}

fn add_contacts(edit equations: Equations, contacts: [Contact], guess: [Point]) {
  for contact in contacts {
    error = contact.gap_in(guess) - thickness
    if error < 0.0 {
      equations.add_spring(contact_stiffness, error, contact.levers)
    }
  }
}

// The pin holds its corner, and keeps the figure upright. It does that by resisting only a turn of
// the figure as a whole, so that it doesn't get in the way of any crease.
fn add_pin(edit equations: Equations, rig: Rig, guess: [Point]) {
  equations.add_tether(pin_stiffness, rig.held, rig.pin - guess[rig.held])
  if rig.is_overturned {
    stiffness = righting_stiffness * rig.effort.vigor / F64(guess.size)
    for i, home in rig.home { equations.add_tether(stiffness, i, home - guess[i]) }
  } else {
    add_lean(edit equations, rig, guess)
  }
}

fn add_lean(edit equations: Equations, rig: Rig, guess: [Point]) {
  middle = middle_of(rig.home)
  for axis in axes {
    spread = rig.home.sum(at => axis.cross(at - middle).length_squared())
    levers = List.filled_by(guess.size, corner => Lever {
      corner,
      direction: axis.cross(rig.home[corner] - middle) / spread,
    })

    lean = levers.sum(lever => lever.direction.dot(guess[lever.corner] - rig.home[lever.corner]))
    equations.add_spring(lean_stiffness * rig.effort.vigor, lean, levers)

    excess = lean - lean.clamp(-free_lean, free_lean)
    if excess != 0.0 {
      equations.add_spring(lean_stop_stiffness * rig.effort.vigor, excess, levers)
    }
  }
}

// This is 1 for a figure as it was first folded, and is negative once it has gone more than a
// quarter turn about some axis.
pub fn uprightness(home: [Point], points: [Point]) -> F64 {
  middle = middle_of(home)
  var least = 1.0
  for axis in axes {
    arms = home.map(at => axis.cross(at - middle))
    var agreement = 0.0
    for i, at in points { agreement += arms[i].dot(axis.cross(at)) }
    least = min(least, agreement / arms.sum(arm => arm.length_squared()))
  }

  least
}

// The hand leads its corner across the line of sight, and only steadies it along that line.
fn add_hand(edit equations: Equations, rig: Rig, guess: [Point], pull: Pull) {
  start = rig.paper.points[pull.corner]
  lag = pull.lag_from(start)
  goal = start + lag * min(1.0, hand_lead / lag.length())
  sideways = pull.sight.unit_perpendicular() else panic("a line of sight has a direction")

  for (direction, share) in [
    (sideways, 1.0),
    (sideways.cross(pull.sight), 1.0),
    (pull.sight, 0.1),
  ] {
    error = direction.dot(guess[pull.corner] - goal)
    equations.add_spring(hand_stiffness * rig.effort.grip * share, error, [
      Lever { corner: pull.corner, direction },
    ])
  }
}

// However weak its grip has become, the hand holds the ground that it has gained, so that easing
// off can't let the figure fall back from its limit.
fn add_brace(edit equations: Equations, rig: Rig, guess: [Point], pull: Pull) {
  start = rig.paper.points[pull.corner]
  (move, ahead) = (guess[pull.corner] - start, pull.lag_from(start).normalize_or_zero())
  error = ahead.dot(move) - rig.effort.sag
  if error < 0.0 {
    equations.add_spring(brace_stiffness, error, [Lever { corner: pull.corner, direction: ahead }])
  }

  // It steadies the corner from side to side, too, as firmly as a grip of the same force would.
  aside = ahead.cross(pull.sight)
  equations.add_spring(brace_stiffness * max(rig.effort.sag, 0.0) / hand_lead, aside.dot(move), [
    Lever { corner: pull.corner, direction: aside },
  ])
}
