import math { tau }
import random
import ./draft { Draft }
import ./geometry { point, spot }

// Two triangles on either side of a spine. This is their shape when the right one has been lifted
// by `degrees`, and its tip is `width` from the spine, where the pattern has 1.
fn card_shape(degrees: F64, width: F64 = 1.0) -> List<Point> {
  angle = degrees.to_radians()
  tip = point(angle.cos(), 0.0, angle.sin()) * width
  [point(0.0, 0.0, 0.0), point(0.0, 1.0, 0.0), point(-1.0, 0.0, 0.0), tip]
}

fn card_pattern() -> Pattern {
  var draft = Draft()
  bottom = draft.corner("Bottom", 0.0, 0.0)
  top = draft.corner("Top", 0.0, 1.0)
  draft.panel([bottom, top, draft.corner("Left", -1.0, 0.0)])
  draft.panel([bottom, top, draft.corner("Right", 1.0, 0.0)])
  draft.valley("Spine", bottom, top, 90.0)
  draft.finish()
}

fn card() -> Paper {
  Paper.of(card_pattern(), card_shape(90.0)) else panic("it's a folding")
}

test "the paper turns freely about a crease" {
  var paper = card()
  expect paper.move_to(card_shape(20.0))
  expect paper.angle_of(0).to_degrees().is_near(20.0, 1e-9)
  expect paper.triangles().size == 2
}

test "it gives by less than 1%, and refuses more" {
  var paper = card()
  expect paper.move_to(card_shape(90.0, width: 1.009))
  expect paper.stretch().is_near(0.009, 1e-9)
  for width in [1.011, 0.989, 0.0, F64.nan(), F64.infinity()] {
    expect not paper.move_to(card_shape(90.0, width: width))
    expect Paper.of(card_pattern(), card_shape(90.0, width: width)) is none
  }

  expect not paper.move_to([])
  expect paper.points == card_shape(90.0, width: 1.009)
}

test "a taped crease keeps its angle until the tape is removed" {
  var paper = card()
  paper.tape(0)
  expect not paper.move_to(card_shape(90.6)) and not paper.move_to(card_shape(89.4))
  expect paper.move_to(card_shape(90.4))
  expect paper.slip().to_degrees().is_near(0.4, 1e-9)
  paper.remove_tape(0)
  expect paper.move_to(card_shape(10.0))
}

test "taping it again doesn't let a crease creep" {
  var paper = card()
  paper.tape(0)
  expect paper.move_to(card_shape(90.4))
  paper.tape(0)
  expect not paper.move_to(card_shape(90.8))
}

// One face, whose base runs from 0 to 1 along the x axis.
fn sliver(tip_x: F64, tip_y: F64) -> Paper {
  var draft = Draft()
  (left, right) = (draft.corner("Left", 0.0, 0.0), draft.corner("Right", 1.0, 0.0))
  draft.panel([left, right, draft.corner("Tip", tip_x, tip_y)])
  pattern = draft.finish()
  flat = pattern.corners.map(corner => Point.of(corner.at, 0.0))
  Paper.of(pattern, flat) else panic("it's flat")
}

test "a thin face can't be stretched, squashed or skewed, though its sides would allow it" {
  var paper = sliver(0.5, 0.05)
  for (x, y) in [(0.5, 0.06), (0.5, 0.0506), (0.5, 0.0494), (0.5, 0.0), (0.502, 0.05)] {
    expect not paper.move_to([paper.points[0], paper.points[1], point(x, y, 0.0)])
  }

  expect paper.move_to([paper.points[0], paper.points[1], point(0.5, 0.0504, 0.0)])
  expect paper.stretch().is_near(0.008, 1e-9)
}

test "any face shows the stretch that it's given, whichever way that runs" (seed: u32) {
  var rng = random.new(seed), paper = sliver(3.0 * rng.float() - 1.0, 0.01 + rng.float())
  (along, across) = (0.03 * rng.float() - 0.015, 0.03 * rng.float() - 0.015)
  (grain, tilt) = (tau * rng.float(), tau * rng.float())
  shape = paper.pattern.corners.map(corner => {
    at = corner.at.rotate(spot(grain.cos(), grain.sin())).times(spot(1.0 + along, 1.0 + across))
    point(at.x * tilt.cos(), at.y + 3.0, at.x * tilt.sin())
  })

  given = max(along.abs(), across.abs())
  expect paper.move_to(shape) == (given <= 0.01)
  expect paper.stretch().is_near(if given <= 0.01 { given } else { 0.0 }, 1e-9)
}
