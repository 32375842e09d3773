// No face is ever noticeably out of shape, and the gauge owns up to what there is.
import ./bench { Bench }
import ./figure { Figure }
import ./geometry { spot }
import ./helpers { grab, lens_of, ticks_a_second }
import ./motion/helpers as motion { measured_stretch }

// These once put a thin face 20% and 2.7% out of shape, while the gauge said 0.5%.
test "a thin face keeps its shape, and the gauge counts it" {
  (figure, name, by) =
    each((Figure.beak, "Bridge", spot(0.0, -150.0)), (Figure.bird, "Tail", spot(250.0, 0.0)))
  var bench = Bench(figure)
  start = grab(edit bench, name)
  for tick in 1..=4 * ticks_a_second {
    bench.drag(start + by * min(1.0, F64(tick) / F64(ticks_a_second)), lens_of(bench))
    bench.tick()
    expect measured_stretch(bench.rig) <= 0.01
    expect bench.rig.paper.stretch().is_near(measured_stretch(bench.rig), 0.0003)
  }

  expect measured_stretch(bench.rig) < 0.0055
  expect (bench.pixel_of(bench.handle, lens_of(bench)) - start).length() > 120.0
}
