import random
import ./helpers { lens_of, run }
import ./picture/layers { depth_at, face_at }

fn pixel_named(bench: Bench, name: Str) -> Spot {
  bench.pixel_of(bench.rig.paper.pattern.corner_named(name), lens_of(bench))
}

fn name_at(bench: Bench, at: Spot) -> Text? {
  bench.rig.paper.pattern.corners[(try bench.aim_at(at, lens_of(bench))).corner].name
}

test "a press takes a corner that's near, or else a corner of the face that it's on" {
  bench = Bench(:bird)
  tip = pixel_named(bench, "Right wing tip")
  expect name_at(bench, tip + spot(0.0, -20.0)) == "Right wing tip"
  expect name_at(bench, tip + spot(0.0, -30.0)) is none
  expect name_at(bench, tip + spot(2.0, 60.0)) == "Right wing tip"
}

test "a corner that's hidden behind a wing isn't taken" {
  bench = Bench(:bird)
  expect name_at(bench, pixel_named(bench, "Right hip")) != "Right hip"
}

test "a corner doesn't jump to a pointer that takes it from one side" {
  var bench = Bench(:bird)
  (lens, tail) = (lens_of(bench), pixel_named(bench, "Tail"))
  bench.grab(1, tail + spot(10.0, 10.0), lens)
  run(edit bench, 20)
  expect bench.pointer() == 1 and (pixel_named(bench, "Tail") - tail).length() < 1.0
}

test "pinning the handle makes the corner that was held the handle" {
  var bench = Bench(:beak)
  (held, handle) = (bench.rig.held, bench.handle)
  bench.hold(handle)
  expect (bench.rig.held, bench.handle) == (handle, held)
}

fn shows(bench: Bench, corner: Size) -> Bool {
  triangles = bench.rig.paper.triangles().map(it => lens_of(bench).project_triangle(it))
  at = lens_of(bench).project(bench.rig.paper.points[corner])
  face = face_at(triangles, at.xy()) else return true
  depth_at(triangles[face], at.xy()) <= at.z + 3.0
}

test "a drop in the pull's ring swaps the two, unless a corner that can be seen is nearer" (
  figure: Figure,
  seed: u32,
) {
  var rng = random.new(seed), turned = Bench(figure)
  if rng.below(4) > 0 {
    turned.camera.orbit(900.0 * rng.float(), 400.0 * rng.float() - 200.0)
  }

  turned.camera.zoom(0.4 + rng.float())
  (lens, held) = (lens_of(turned), turned.rig.held)
  corners = List<Size>.filled_by(turned.rig.home.size, i => i)

  // The pin marks its own corner, even if that's hidden.
  seen = corners.filter(corner => corner == held or shows(turned, corner))
  for pulled in corners.filter(corner => corner != held) {
    var bench = copy turned
    bench.choose_handle(pulled)
    bench.seize(Aim { corner: held, offset: spot(0.0, 0.0) }, 1, bench.pixel_of(held, lens), lens)
    way = spot(rng.float() - 0.5, rng.float() - 0.5).normalize_or_zero() * 13.9 * rng.float()
    at = bench.pixel_of(pulled, lens) + way
    distances = corners.map(corner => (bench.pixel_of(corner, lens) - at).length())
    nearer = seen.filter(corner => distances[corner] < distances[pulled])
    bench.drag(at, lens)
    marked = bench.pin_target(lens)
    bench.drop(lens, false)
    expect marked == bench.rig.held
    if nearer.is_empty() {
      expect bench.corners() == (pulled, held)
    } else {
      expect bench.handle == pulled and (bench.rig.held == held or nearer.has(bench.rig.held))
    }
  }
}

test "just outside the ring, a hidden corner doesn't take the pin" {
  var bench = Bench(:beak)
  bench.choose_handle(bench.rig.paper.pattern.corner_named("Right cheek"))
  bench.grab(1, pixel_named(bench, "Left cheek"), lens_of(bench))
  bench.drag(pixel_named(bench, "Right cheek") + spot(0.0, 14.1), lens_of(bench))
  expect bench.pin_target(lens_of(bench)) is some(corner) and corner != bench.handle
}

test "tugging takes the pin out of the corner that it needs" {
  var bench = Bench(:bird)
  (belly, tail) = (bench.rig.held, bench.handle)
  bench.hold(tail)
  bench.start_tugging(1)
  bench.tick()
  expect bench.rig.held == belly and bench.rig.pull?.corner == tail
}

test "a key that's held against taut paper doesn't run up a debt" {
  var bench = Bench(:bird)
  for _ in 0..100 {
    bench.nudge(spot(1.0, 0.0))
    bench.tick()
  }

  expect bench.rig.is_taut()
  for _ in 0..5 { bench.nudge(spot(-1.0, 0.0)) }
  run(edit bench, 20)
  expect not bench.rig.is_taut()
}
