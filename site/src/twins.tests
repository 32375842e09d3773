// A crease and its twin, when they're worked together.
import ./bench { Bench }
import ./figure { Figure }
import ./helpers {
  Setting, drag_and_rest, half_a_second, run, sides_of, ticks_a_second, usual_pull,
}
import ./motion/helpers as motion { expect_rules_to_hold, passes_through_itself }
import ./rows { rows_of, words_for }

const left = Figure.bird.folded().pattern.crease_named("Left wing hinge")
const right = Figure.bird.folded().pattern.crease_named("Right wing hinge")

// What Changes would say of the left wing's hinge, and of the right's.
fn hinges_of(bench: Bench) -> List<Text> {
  [left, right].map(i => words_for(bench.rig.treatment_of(i), bench.rig.paper.pattern.creases[i]))
}

type Control = stiffness | resting_angle | tape_shut | tape | remove_tape | reset

fn use_control(edit bench: Bench, control: Control, crease: Size, both_sides: Bool) {
  match control {
    :stiffness => bench.stiffen(crease, 10, both_sides: both_sides)
    :resting_angle => bench.slide_angle_to(crease, 100, both_sides: both_sides)
    :tape_shut => bench.tape_shut(crease, both_sides: both_sides)
    :tape => bench.tape(crease, both_sides: both_sides)
    :remove_tape => bench.remove_tape(crease, both_sides: both_sides)
    :reset => bench.relax(crease, both_sides: both_sides)
  }
}

test "each control does to a twin what it would do to it alone, in one step, and spares the rest" {
  set_time_limit(120s)
  var start = Bench(each(Figure.all))
  (control, both_sides) = (each(Control.all), each(false, true))
  for crease in 0..start.rig.springs.size {
    start.stiffen(crease, 2)
    if control == :remove_tape { start.tape(crease) }
  }

  start.end_slide()
  for crease in 0..start.rig.springs.size {
    var together = copy start, in_turn = copy start
    use_control(edit together, control, crease, both_sides)
    sides = sides_of(start, crease, both_sides)
    for side in sides { use_control(edit in_turn, control, side, false) }
    expect together.rig.work() == in_turn.rig.work()
    for i, treatment in together.rig.work() {
      expect (treatment != start.rig.treatment_of(i)) == sides.has(i)
    }

    together.undo()
    expect together.rig.work() == start.rig.work()
    together.redo()
    expect together.rig.work() == in_turn.rig.work()
  }
}

test "a twin's tape stays at its angle until it's removed, whatever is set under it" {
  var bench = Bench(:bird)
  bench.tape(right)
  bench.stiffen(left, 10, both_sides: true)
  bench.slide_angle_to(left, 100, both_sides: true)
  run(edit bench, ticks_a_second)
  expect hinges_of(bench) == ["10×, pressed to 100°", "10×, pressed to 100°, taped at 148°"]
  bench.relax(left, both_sides: true)
  bench.tape_shut(left, both_sides: true)
  expect hinges_of(bench) == ["being squeezed shut…", "taped at 148°"]
  run(edit bench, 2 * ticks_a_second)
  expect hinges_of(bench) == ["taped at 175°", "taped at 148°"]
  bench.remove_tape(left, both_sides: true)
  expect rows_of(bench.rig) == []
}

test "taping as it is, or removing a tape, ends a twin's squeeze" {
  var bench = Bench(:bird)
  bench.tape_shut(right)
  bench.tape(left, both_sides: true)
  run(edit bench, ticks_a_second)
  expect hinges_of(bench) == ["taped at 148°", "taped at 148°"]
  bench.remove_tape(right)
  bench.tape_shut(right)
  bench.remove_tape(left, both_sides: true)
  run(edit bench, 2 * ticks_a_second)
  expect rows_of(bench.rig) == []
}

test "a slide that ends where it began is a step if it has changed the twin" {
  var bench = Bench(:bird)
  bench.stiffen(left, 10)
  bench.slide_angle_to(right, 100)
  bench.stiffen(left, 11, both_sides: true)
  bench.stiffen(left, 10, both_sides: true)
  expect hinges_of(bench) == ["10×", "10×, pressed to 100°"]
  for degrees in [147, 148] { bench.slide_angle_to(left, degrees, both_sides: true) }
  expect hinges_of(bench) == ["10×", "10×"]
  bench.undo()
  expect hinges_of(bench) == ["10×", "10×, pressed to 100°"]
  bench.undo()
  expect hinges_of(bench) == ["10×", "pressed to 100°"]
}

test "a slide that changes neither is no step, even if the twin's squeeze ends meanwhile" {
  var bench = Bench(:bird)
  bench.tape_shut(right)
  bench.slide_angle_to(left, 147, both_sides: true)
  run(edit bench, 2 * ticks_a_second)
  bench.slide_angle_to(left, 148, both_sides: true)
  expect bench.rig.is_taped() and hinges_of(bench)[0] == ""
  bench.undo()
  expect rows_of(bench.rig) == [] and not bench.can_undo()
}

test "a crease that's pressed to its own angle takes its twin along" {
  var bench = Bench(:bird)
  bench.slide_angle_to(left, 100)
  bench.slide_angle_to(left, 148, both_sides: true)
  expect hinges_of(bench) == ["pressed to 148°", "pressed to 148°"]
}

// Where each pair's left and right are taped, in degrees. The flaps get in each other's way.
const shut_pairs: List<(Figure, Text, [Int; 2])> = [
  (:bird, "beak edge", [141, 141]),
  (:bird, "chest ridge", [155, 155]),
  (:bird, "front flap", [73, 79]),
  (:bird, "haunch", [159, 162]),
  (:bird, "hip ridge", [174, 174]),
  (:bird, "inner head fold", [175, 175]),
  (:bird, "inner neck fold", [173, 173]),
  (:bird, "inner tail fold", [175, 175]),
  (:bird, "leading edge", [169, 169]),
  (:bird, "neck pleat", [141, 141]),
  (:bird, "outer head fold", [145, 145]),
  (:bird, "outer neck fold", [176, 176]),
  (:bird, "outer tail fold", [168, 168]),
  (:bird, "rear flap", [64, 64]),
  (:bird, "shoulder ridge", [174, 174]),
  (:bird, "tail pleat", [158, 161]),
  (:bird, "trailing edge", [168, 169]),
  (:bird, "wing hinge", [169, 169]),
  (:beak, "bridge", [176, 176]),
  (:beak, "brow", [176, 176]),
  (:beak, "hook fold", [174, 174]),
  (:beak, "lower jaw hinge", [176, 176]),
  (:beak, "upper jaw hinge", [176, 176]),
]

test "every pair is taped shut within two seconds, and only the rear flaps stop a pull short" {
  set_time_limit(300s)
  (figure, name, degrees) = each(shut_pairs)
  var bench = Bench(figure)
  crease = bench.rig.paper.pattern.crease_named("Left {name}")
  bench.tape_shut(crease, both_sides: true)
  run(edit bench, 2 * ticks_a_second)
  for i, side in sides_of(bench, crease, true) {
    tape = bench.rig.paper.tapes[side] else panic("a {name} wasn't taped")
    expect tape.abs().to_degrees().is_near(F64(degrees[i]), 3.0)
  }

  run(edit bench, 2 * ticks_a_second)
  by = usual_pull(figure)
  pixels = drag_and_rest(edit bench, figure.handle, by, half_a_second, hesitation: 10).length()
  expect if name == "rear flap" { 10.0 <= pixels < 20.0 } else { pixels >= 20.0 }
}

// Two creases push harder than one, and work that's forced too far would be refused at a reload.
test "any pair that's taped shut or pressed to an end comes to rest whole, and can be reopened" {
  set_time_limit(300s)
  (figure, name, _) = each(shut_pairs)
  var bench = Bench(figure)
  crease = bench.rig.paper.pattern.crease_named("Right {name}")
  if each(false, true) { bench.stiffen(crease, 100, both_sides: true) }
  match each(Setting.all) {
    :taped_shut => bench.tape_shut(crease, both_sides: true)
    :pressed_low => bench.slide_angle_to(crease, -180, both_sides: true)
    :pressed_high => bench.slide_angle_to(crease, 180, both_sides: true)
  }

  for _ in 0..3 * ticks_a_second / 10 {
    run(edit bench, 10)
    expect_rules_to_hold(bench.rig)
    expect not passes_through_itself(bench.rig)
    expect Bench.of(bench.keepsake())?.rig.work() == bench.rig.work()
  }

  expect bench.is_still()
}
