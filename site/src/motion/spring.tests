import ../figure { Figure }
import ./helpers { distance, distance_from_home, run, tug }
import ./rig { Rig }

fn degrees_of(rig: Rig, crease: Size) -> F64 { rig.paper.angle_of(crease).to_degrees() }

test "a stiffened crease takes less of the motion" {
  var plain = Figure.bird.rig(), stiffened = Figure.bird.rig()
  crease = plain.paper.pattern.crease_named("Left wing hinge")
  stiffened.stiffen(crease, 100)
  tug(edit plain, :bird, 0.3)
  tug(edit stiffened, :bird, 0.3)
  expect plain.opening_of(crease).to_degrees() > 20.0
  expect stiffened.opening_of(crease) < 0.8 * plain.opening_of(crease)
}

test "a pressed crease carries the figure to a new shape, until it's relaxed" {
  var rig = Figure.beak.rig()
  crease = rig.paper.pattern.crease_named("Throat")
  rig.press(crease, 40.0.to_radians())
  run(edit rig, 120)
  expect 40.0 < degrees_of(rig, crease) < 55.0
  expect distance(rig, "Upper tip", "Lower tip") > 0.5

  rig.relax(crease)
  run(edit rig, 150)
  expect distance_from_home(rig) < 0.005
}

test "a crease can't be pressed inside out, or through itself" {
  var rig = Figure.pleats.rig()
  crease = rig.paper.pattern.crease_named("Pleat A2")
  rig.press(crease, -1.0)
  expect rig.springs[crease].pressed_to == 12.0.to_radians()
  rig.press(crease, 9.0)
  expect rig.springs[crease].pressed_to == shut_angle
}

test "one tape keeps the beak shut, until it's removed" {
  var rig = Figure.beak.rig()
  crease = rig.paper.pattern.crease_named("Throat")
  rig.tape(crease)
  tug(edit rig, :beak, 1.0)
  expect degrees_of(rig, crease).is_near(114.28, 0.5) and rig.is_taut()
  expect distance(rig, "Upper tip", "Lower tip") < 0.2

  rig.remove_tape(crease)
  run(edit rig, 60)
  expect distance(rig, "Upper tip", "Lower tip") > 0.8
}

test "a tape that's put on during a pull holds after the hand lets go" {
  var rig = Figure.bird.rig()
  crease = rig.paper.pattern.crease_named("Left wing hinge")
  tug(edit rig, :bird, 1.0)
  opened = degrees_of(rig, crease)
  rig.tape(crease)
  rig.let_go()
  rig.stiffen(crease, 100)
  rig.press(crease, 3.0)
  rig.tape_shut(crease)
  run(edit rig, 100)
  expect opened < 100.0 and degrees_of(rig, crease).is_near(opened, 0.5)
}

test "taping a crease shut closes it first" {
  var rig = Figure.pleats.rig()
  crease = rig.paper.pattern.crease_named("Zigzag D3")
  rig.tape_shut(crease)
  run(edit rig, 60)
  expect (rig.paper.tapes[crease] else 0.0).to_degrees() < -170.0
}

test "a crease that's freed while it's being shut is never taped" {
  var rig = Figure.pleats.rig()
  rig.tape_shut(0)
  run(edit rig, 10)
  rig.remove_tape(0)
  run(edit rig, 150)
  expect rig.paper.tapes[0] is none and distance_from_home(rig) < 0.005
}
