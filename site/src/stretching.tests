// No face is ever noticeably out of shape, and the gauge owns up to what there is.
import ./bench { Bench }
import ./figure { Figure }
import ./geometry { spot }
import ./helpers { drag_and_rest, ticks_a_second }
import ./motion/helpers as motion { measured_stretch }

// These once put a thin face 20% and 2.7% out of shape, while the gauge said 0.5%.
test "a thin face keeps its shape, and the gauge counts it" {
  (figure, name, by) =
    each((Figure.beak, "Bridge", spot(0.0, -150.0)), (Figure.bird, "Tail", spot(250.0, 0.0)))
  var bench = Bench(figure)
  moved = drag_and_rest(edit bench, name, by, ticks_a_second, check: it => {
    expect measured_stretch(it.rig) <= 0.01
    expect it.rig.paper.stretch().is_near(measured_stretch(it.rig), 0.0003)
  })

  expect measured_stretch(bench.rig) < 0.0055 and moved.length() > 120.0
}
