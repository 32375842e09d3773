// Half of a card, with a spine on the center line and a flap at its side.
fn half_card() -> Draft {
  var draft = Draft()
  top = draft.corner("Top", 0.0, 1.0)
  bottom = draft.corner("Bottom", 0.0, 0.0)
  high = draft.corner("Shoulder", 1.0, 1.0)
  low = draft.corner("Hip", 1.0, 0.0)
  tip = draft.corner("Tip", 2.0, 0.5)
  draft.panel([top, high, low, bottom])
  draft.panel([low, tip, high])
  draft.valley("Spine", top, bottom, 90.0)
  draft.mountain("Flap", high, low, 30.0)
  draft
}

test "mirroring gives a twin to all that's off the center line" {
  var draft = half_card()
  draft.mirror()
  card = draft.finish()

  expect card.corners.size == 8 and card.faces.size == 6 and card.edges.size == 13
  expect card.corners[card.corner_named("Left tip")].at == spot(-2.0, 0.5)
  expect card.creases.map(crease => crease.name) == ["Spine", "Right flap", "Left flap"]
  expect card.creases.map(crease => crease.angle.to_degrees().round()) == [90.0, -30.0, -30.0]
  expect card.creases.map(crease => crease.twin) == [none, some(2), some(1)]
  expect card.flexes.size == 2
}

test "every face runs counterclockwise, however its panel was given" {
  var draft = half_card()
  draft.mirror()
  card = draft.finish()
  for face in card.faces {
    (a, b, c) = (card.corners[face.a].at, card.corners[face.b].at, card.corners[face.c].at)
    expect (b - a).cross(c - a) > 0.0
  }
}
