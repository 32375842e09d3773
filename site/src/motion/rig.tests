import ../figure { Figure }
import ./helpers { distance, distance_from_home, passes_through_itself, place_of, run, tug }

test "a figure that's left alone stays as it was folded" (figure: Figure) {
  var rig = figure.rig()
  run(edit rig, 30)
  expect distance_from_home(rig) < 0.002
}

test "pulling the bird's tail brings both of its wings down" {
  var rig = Figure.bird.rig()
  span = distance(rig, "Left wing tip", "Right wing tip")
  height = place_of(rig, "Left wing tip").y
  tug(edit rig, :bird, 1.0)
  expect distance(rig, "Left wing tip", "Right wing tip") > 2.0 * span
  expect place_of(rig, "Left wing tip").y < height - 0.3
  expect place_of(rig, "Right wing tip").y < height - 0.1
}

test "pulling the beak's cheek opens its jaws" {
  var rig = Figure.beak.rig()
  expect distance(rig, "Upper tip", "Lower tip") < 0.2
  tug(edit rig, :beak, 1.0)
  expect distance(rig, "Upper tip", "Lower tip") > 0.8
}

test "pulling one corner of the pleats spreads the other two" {
  var rig = Figure.pleats.rig()
  before = distance(rig, "Corner A6", "Corner G1")
  tug(edit rig, :pleats, 1.0)
  expect distance(rig, "Corner A6", "Corner G1") > 1.7 * before
}

test "a corner keeps up with a gentle pull, and the held one stays put" (figure: Figure) {
  var rig = figure.rig()
  tug(edit rig, figure, 0.5)
  expect figure.tug(rig, 0.5).lag_from(place_of(rig, figure.handle)).length() < 0.005
  expect (place_of(rig, figure.held) - rig.home[rig.held]).length() < 0.005
  expect not rig.is_taut()
}

test "a pull that goes too far stops at taut paper, which springs back" (figure: Figure) {
  var rig = figure.rig()
  tug(edit rig, figure, 3.0)
  run(edit rig, 30)
  expect rig.is_taut() and 0.004 < rig.paper.stretch() < 0.006

  reach = distance(rig, figure.held, figure.handle)
  tug(edit rig, figure, 30.0)
  expect rig.is_taut() and distance(rig, figure.held, figure.handle).is_near(reach, 0.02)

  rig.let_go()
  run(edit rig, 150)
  expect distance_from_home(rig) < 0.005 and not rig.is_taut()
}

test "the held corner can't be pulled, and moving the pin lets go" {
  var rig = Figure.beak.rig()
  pull = Figure.beak.tug(rig, 1.0)
  tug(edit rig, :beak, 1.0)
  rig.hold(pull.corner)
  rig.pull_on(pull)
  expect rig.pull is none
  run(edit rig, 150)
  expect distance_from_home(rig) < 0.005
}

test "a figure that's pushed shut doesn't pass through itself" (figure: Figure) {
  var rig = figure.rig()
  rig.pull_on(figure.tug(rig, -1.0))
  for _ in 0..60 {
    rig.step()
    expect not passes_through_itself(rig)
  }
}

test "the bird's layers keep their order as it springs back" {
  var rig = Figure.bird.rig()
  rig.hold(rig.paper.pattern.corner_named("Nape"))
  tug(edit rig, :bird, 3.0)
  rig.let_go()
  for _ in 0..150 {
    rig.step()
    expect not passes_through_itself(rig)
  }

  expect distance_from_home(rig) < 0.005
}
