// One taped or pressed crease never freezes a figure.
import test_tabs { css, wait }
import ./bench { Bench }
import ./geometry { Spot, spot }
import ./helpers {
  corner_pixel, degrees_of, grab, lens_of, model, open_figure, run, steps_a_second,
}
import ./motion/helpers as motion {
  distance_from_home, expect_rules_to_hold, passes_through_itself,
}

const rightward = spot(150.0, 0.0)
const downward = spot(0.0, 150.0)

// The slider's low end is the flatter one, for a mountain as for a valley.
type Setting = taped_shut | pressed_low | pressed_high

fn set_crease(edit bench: Bench, name: Str, setting: Setting) {
  crease = bench.rig.paper.pattern.crease_named(name)
  sign = bench.rig.paper.pattern.creases[crease].angle.sign()
  match setting {
    :taped_shut => bench.tape_shut(crease)
    :pressed_low => bench.press(crease, -4.0 * sign)
    :pressed_high => bench.press(crease, 4.0 * sign)
  }

  run(edit bench, 4 * steps_a_second)
}

// Takes a corner, hesitates for so many steps, drags it in half a second and holds it for three.
// Returns how many pixels it has moved.
fn pull(edit bench: Bench, name: Str, by: Spot, hesitation: Int = 10) -> F64 {
  start = grab(edit bench, name)
  run(edit bench, hesitation)
  for step in 1..=30 + 3 * steps_a_second {
    bench.drag(start + by * min(1.0, F64(step) / 30.0), lens_of(bench))
    bench.step()
    expect_rules_to_hold(bench.rig)
    expect not passes_through_itself(bench.rig)
  }

  (bench.pixel_of(bench.handle, lens_of(bench)) - start).length()
}

test "the bird flaps with its beak edge taped shut, and is as it was once the tape is off" {
  var bench = Bench(:bird)
  set_crease(edit bench, "Left beak edge", :taped_shut)
  expect degrees_of(bench, "Left beak edge") >= 135.0
  hinge = degrees_of(bench, "Left wing hinge")
  expect pull(edit bench, "Tail", rightward) >= 20.0
  expect degrees_of(bench, "Left wing hinge") <= hinge - 10.0

  bench.let_go()
  bench.remove_tape(bench.rig.paper.pattern.crease_named("Left beak edge"))
  run(edit bench, 4 * steps_a_second)
  expect distance_from_home(bench.rig) < 0.005
  _ = pull(edit bench, "Tail", rightward)
  expect degrees_of(bench, "Left wing hinge").is_near(63.0, 3.0)
}

test "the bird answers a pull with a crease that jams its layers together" {
  (crease, setting, least_degrees, corner, by) = each(
    ("Right chest ridge", Setting.taped_shut, 151.0, "Left wing tip", downward),
    ("Left tail pleat", Setting.taped_shut, 147.0, "Tail", rightward),
    ("Left rear flap", Setting.taped_shut, 69.0, "Tail", rightward),
    ("Left neck pleat", Setting.pressed_high, 135.0, "Tail", rightward),
    ("Right front flap", Setting.pressed_low, 18.0, "Tail", rightward),
  )
  var bench = Bench(:bird)
  set_crease(edit bench, crease, setting)
  expect degrees_of(bench, crease) >= least_degrees
  expect pull(edit bench, corner, by) >= 20.0
}

test "the page shows the wings flap with the beak edge taped shut" with test_tabs {
  set_time_limit(120s)
  tab = open_figure(:bird)
  tab.type("Crease", "Left beak edge")
  tab.click("Tape shut")
  wait(4s)
  expect tab.texts(css("#fold")) == ["Mountain, taped at 140°"]
  tab.type("Crease", "Left wing hinge")
  expect tab.texts(css("#fold")) == ["Valley, folded to 152°"]

  start = corner_pixel(tab, :bird, "Tail")
  tab.point_at(model(), start.x, start.y)
  tab.pointer_down()
  for move in 1..=10 {
    tab.point_at(model(), start.x + 15.0 * F64(move), start.y)
    wait(50ms)
  }

  wait(3s)
  words = tab.texts(css(".caption [role=status], #fold"))
  expect words[0] == "That’s as far as it goes with the tape on." and tab.value("Pull") == "Tail"
  degrees = words[1].strip_prefix("Valley, folded to ")?.strip_suffix("°")?.to_int()
  expect (degrees else panic("the page says {words[1]}")) <= 142
}
