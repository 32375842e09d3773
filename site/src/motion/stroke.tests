import ../geometry { point }

// A stroke to the right, in which the corner has fallen back 0.02.
fn rebounded() -> Stroke {
  var stroke = Stroke()
  _ = stroke.follow(point(0.3, 0.0, 0.0))
  stroke.note_overload()
  stroke.note_tick(-0.02, 0.1, true)
  stroke
}

test "paper only rebounds after an overload, by falling back until it's slack" {
  var stroke = Stroke()
  stroke.note_tick(-0.02, 0.1, true)
  expect not stroke.has_rebounded
  stroke.note_overload()
  stroke.note_tick(-0.001, 0.1, true)
  stroke.note_tick(-0.02, 0.1, false)
  expect not stroke.has_rebounded
  stroke.note_tick(0.0, 0.1, true)
  expect stroke.has_rebounded
}

test "a rebound is forgotten once the corner has made up all of its ground" {
  var stroke = rebounded()
  stroke.note_tick(0.019, 0.1, false)
  expect stroke.has_rebounded
  stroke.note_tick(0.002, 0.1, false)
  expect not stroke.has_rebounded
}

test "a stroke outlasts a wobble, but not a turn" {
  var stroke = rebounded()
  for tick in 0..100 {
    _ = stroke.follow(point(0.001, if tick % 2 == 0 { 0.01 } else { -0.01 }, 0.0))
  }

  expect stroke.has_rebounded

  way = each(point(-1.0, 0.0, 0.0), point(0.0, 1.0, 0.0), point(0.5, -1.0, 0.0))
  for _ in 0..50 { _ = stroke.follow(way * 0.001) }
  expect not stroke.has_rebounded
}
