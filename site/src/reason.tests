import ./bench { Bench }
import ./caption { caption_for }
import ./geometry { spot }
import ./helpers {
  blames_layers, blames_tape, drag_and_rest, grab, handle_pixel, is_gauge_low, lens_of,
  pulling_tail, run, slide, ticks_a_second, usual_pull,
}

test "a tape takes the place of the layers, until the moment that it's removed" {
  var bench = Bench(:beak)
  _ = drag_and_rest(edit bench, "Lower tip", spot(250.0, 0.0), ticks_a_second)
  bench.tape(bench.chosen)
  run(edit bench, 3 * ticks_a_second)
  expect caption_for(bench) == blames_tape and is_gauge_low(bench)
  bench.remove_tape(bench.chosen)
  bench.tick()
  expect caption_for(bench) == blames_layers
}

test "a reason goes within a second of the hand's coming back, though the figure never rests" {
  var bench = Bench(:bird)
  start = handle_pixel(bench)
  _ = drag_and_rest(edit bench, "Tail", usual_pull(:bird), ticks_a_second)
  slide(edit bench, start + spot(121.0, 0.0), spot(-60.0, 0.0), ticks_a_second)
  expect caption_for(bench) == pulling_tail and not bench.is_still()
}

test "a new pull doesn't begin with the last one's reason" {
  var bench = Bench(:bird)
  _ = drag_and_rest(edit bench, "Beak", spot(250.0, 0.0), ticks_a_second)
  _ = grab(edit bench, "Tail")
  expect caption_for(bench) == pulling_tail
}

test "a corner that's catching up with a quick hand hasn't stopped short" {
  var bench = Bench(:beak)
  start = grab(edit bench, "Lower tip")
  bench.drag(start + spot(50.0, 220.0), lens_of(bench))
  for _ in 0..3 * ticks_a_second {
    bench.tick()
    expect caption_for(bench) == "Holding “Left cheek” and pulling “Lower tip”."
  }
}

// With every other crease taped, the figure is already still when the squeeze ends.
test "a pull that goes slack for a squeeze hasn't stopped short" {
  var bench = Bench(:beak)
  for crease in 1..bench.rig.springs.size { bench.tape(crease) }
  bench.tape_shut(0)
  start = grab(edit bench, "Lower tip")
  bench.drag(start + spot(50.0, 220.0), lens_of(bench))
  while bench.rig.felt_pull() is none {
    bench.tick()
    expect bench.verdict.reason is none
  }
}
