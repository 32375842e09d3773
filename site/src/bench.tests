fn lens_of(bench: Bench) -> Lens { bench.camera.lens(spot(800.0, 600.0)) }

fn pixel_named(bench: Bench, name: Str) -> Spot {
  bench.pixel_of(bench.rig.paper.pattern.corner_named(name), lens_of(bench))
}

fn name_at(bench: Bench, at: Spot) -> Text? {
  bench.rig.paper.pattern.corners[try bench.target_at(at, lens_of(bench))].name
}

test "a press takes a corner that's near, or else a corner of the face that it's on" {
  bench = Bench(:bird)
  tip = pixel_named(bench, "Right wing tip")
  expect name_at(bench, tip + spot(0.0, -20.0)) == "Right wing tip"
  expect name_at(bench, tip + spot(0.0, -30.0)) is none
  expect name_at(bench, tip + spot(2.0, 60.0)) == "Right wing tip"
}

test "a corner that's hidden behind a wing isn't taken" {
  bench = Bench(:bird)
  expect name_at(bench, pixel_named(bench, "Right hip")) != "Right hip"
}

test "a corner doesn't jump to a pointer that takes it from one side" {
  var bench = Bench(:bird)
  (lens, tail) = (lens_of(bench), pixel_named(bench, "Tail"))
  bench.grab(1, tail + spot(10.0, 10.0), lens)
  for _ in 0..20 { bench.step() }
  expect bench.pointer() == 1 and (pixel_named(bench, "Tail") - tail).length() < 1.0
}

test "pinning the handle makes the corner that was held the handle" {
  var bench = Bench(:beak)
  (held, handle) = (bench.rig.held, bench.handle)
  bench.hold(handle)
  expect (bench.rig.held, bench.handle) == (handle, held)
}

test "tugging takes the pin out of the corner that it needs" {
  var bench = Bench(:bird)
  (belly, tail) = (bench.rig.held, bench.handle)
  bench.hold(tail)
  bench.start_tugging(1)
  bench.step()
  expect bench.rig.held == belly and bench.rig.pull?.corner == tail
}

test "a key that's held against taut paper doesn't run up a debt" {
  var bench = Bench(:bird)
  for _ in 0..100 {
    bench.nudge(spot(1.0, 0.0))
    bench.step()
  }

  expect bench.rig.is_taut()
  for _ in 0..5 { bench.nudge(spot(-1.0, 0.0)) }
  for _ in 0..20 { bench.step() }
  expect not bench.rig.is_taut()
}
