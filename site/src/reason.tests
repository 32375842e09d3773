import ./bench { Bench }
import ./caption { caption_for }
import ./geometry { Spot, spot }
import ./helpers { blames_layers, blames_tape, grab, is_gauge_low, lens_of, run, ticks_a_second }

const pulling_tail = "Holding “Belly” and pulling “Tail”."

// Drags a corner for a second, and lets the figure come to rest. Returns where the drag began.
fn drag(edit bench: Bench, corner: Str, by: Spot) -> Spot {
  start = grab(edit bench, corner)
  for tick in 1..=ticks_a_second {
    bench.drag(start + by * (F64(tick) / F64(ticks_a_second)), lens_of(bench))
    bench.tick()
  }

  run(edit bench, 3 * ticks_a_second)
  start
}

test "a tape takes the place of the layers, until the moment that it's removed" {
  var bench = Bench(:beak)
  _ = drag(edit bench, "Lower tip", spot(250.0, 0.0))
  bench.tape(bench.chosen)
  run(edit bench, 3 * ticks_a_second)
  expect caption_for(bench) == blames_tape and is_gauge_low(bench)
  bench.remove_tape(bench.chosen)
  bench.tick()
  expect caption_for(bench) == blames_layers
}

test "a reason goes within a second of the hand's coming back, though the figure never rests" {
  var bench = Bench(:bird)
  start = drag(edit bench, "Tail", spot(150.0, 0.0))
  for tick in 0..ticks_a_second {
    bench.drag(start + spot(120.0 - F64(tick), 0.0), lens_of(bench))
    bench.tick()
  }

  expect caption_for(bench) == pulling_tail and not bench.is_still()
}

test "a new pull doesn't begin with the last one's reason" {
  var bench = Bench(:bird)
  _ = drag(edit bench, "Beak", spot(250.0, 0.0))
  _ = grab(edit bench, "Tail")
  expect caption_for(bench) == pulling_tail
}

test "a corner that's catching up with a quick hand hasn't stopped short" {
  var bench = Bench(:beak)
  start = grab(edit bench, "Lower tip")
  bench.drag(start + spot(50.0, 220.0), lens_of(bench))
  for _ in 0..3 * ticks_a_second {
    bench.tick()
    expect caption_for(bench) == "Holding “Left cheek” and pulling “Lower tip”."
  }
}

// With every other crease taped, the figure is already still when the squeeze ends.
test "a pull that goes slack for a squeeze hasn't stopped short" {
  var bench = Bench(:beak)
  for crease in 1..bench.rig.springs.size { bench.tape(crease) }
  bench.tape_shut(0)
  start = grab(edit bench, "Lower tip")
  bench.drag(start + spot(50.0, 220.0), lens_of(bench))
  while bench.rig.felt_pull() is none {
    bench.tick()
    expect bench.verdict.reason is none
  }
}
