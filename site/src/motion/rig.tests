import random
import ../geometry { point }
import ../figure { Figure }
import ./helpers {
  distance, distance_from_home, expect_rules_to_hold, passes_through_itself, place_of, pull_of, run,
  tug,
}

test "a figure that's left alone stays as it was folded" (figure: Figure) {
  var rig = figure.rig()
  run(edit rig, 30)
  expect distance_from_home(rig) < 0.002
}

test "pulling the bird's tail brings both of its wings down" {
  var rig = Figure.bird.rig()
  span = distance(rig, "Left wing tip", "Right wing tip")
  height = place_of(rig, "Left wing tip").y
  tug(edit rig, :bird, 1.0)
  expect distance(rig, "Left wing tip", "Right wing tip") > 2.0 * span
  expect place_of(rig, "Left wing tip").y < height - 0.25
  expect place_of(rig, "Right wing tip").y < height - 0.25
}

test "pulling the beak's lower jaw opens its mouth, and spreads its cheeks" {
  var rig = Figure.beak.rig()
  expect distance(rig, "Upper tip", "Lower tip") < 0.2
  width = distance(rig, "Left cheek", "Right cheek")
  tug(edit rig, :beak, 1.0)
  expect distance(rig, "Left cheek", "Right cheek") > width + 0.4
  expect distance(rig, "Upper tip", "Lower tip") > 0.8
}

test "pulling one corner of the pleats spreads the other two" {
  var rig = Figure.pleats.rig()
  before = distance(rig, "Corner A6", "Corner G1")
  tug(edit rig, :pleats, 1.0)
  expect distance(rig, "Corner A6", "Corner G1") > 1.7 * before
}

test "a corner keeps up with a gentle pull, and the held one stays put" (figure: Figure) {
  var rig = figure.rig()
  tug(edit rig, figure, 0.5)
  expect pull_of(figure, rig, 0.5).lag_from(place_of(rig, figure.handle)).length() < 0.005
  expect (place_of(rig, figure.held) - rig.home[rig.held]).length() < 0.005
  expect not rig.is_taut()
}

test "a pull that goes too far stops at taut paper, which springs back" (figure: Figure) {
  var rig = figure.rig()
  tug(edit rig, figure, 3.0)
  run(edit rig, 30)
  expect rig.is_taut() and 0.004 < rig.paper.stretch() < 0.006

  reach = distance(rig, figure.held, figure.handle)
  tug(edit rig, figure, 30.0)
  expect rig.is_taut() and distance(rig, figure.held, figure.handle).is_near(reach, 0.02)

  rig.let_go()
  run(edit rig, 150)
  expect distance_from_home(rig) < 0.005 and not rig.is_taut()
}

test "the held corner can't be pulled, and moving the pin lets go" {
  var rig = Figure.beak.rig()
  pull = pull_of(:beak, rig, 1.0)
  tug(edit rig, :beak, 1.0)
  rig.hold(pull.corner)
  rig.pull_on(pull)
  expect rig.pull is none
  run(edit rig, 150)
  expect distance_from_home(rig) < 0.005
}

test "a figure that's pushed shut doesn't pass through itself" (figure: Figure) {
  var rig = figure.rig()
  rig.pull_on(pull_of(figure, rig, -1.0))
  for _ in 0..60 {
    rig.tick()
    expect not passes_through_itself(rig)
  }
}

test "the bird's layers keep their order as it springs back" {
  var rig = Figure.bird.rig()
  rig.hold(rig.paper.pattern.corner_named("Nape"))
  tug(edit rig, :bird, 3.0)
  rig.let_go()
  for _ in 0..150 {
    rig.tick()
    expect not passes_through_itself(rig)
  }

  expect distance_from_home(rig) < 0.005
}

// Does something at random that a person could do.
fn meddle(edit rig: Rig, edit rng: random.Rng) {
  corner = rng.below(rig.home.size)
  crease = rng.below(rig.springs.size)
  match rng.below(10) {
    0 => rig.hold(corner)
    1 => rig.let_go()
    2 => rig.tape(crease)
    3 => rig.tape_shut(crease)
    4 => rig.stiffen(crease, 100)
    5 => rig.press(crease, 6.0 * rng.float() - 3.0)
    else => {
      rig.let_go()
      rig.pull_on(Pull {
        corner,
        to: any_point(edit rng) * 2.0,
        sight: any_point(edit rng).normalize_or_zero(),
      })
    }
  }
}

fn any_point(edit rng: random.Rng) -> Point {
  point(rng.float() - 0.5, rng.float() - 0.5, rng.float() - 0.5) * 2.0
}

// Handles a figure roughly and then undoes it all, after which it should be as it was first folded.
fn handle_roughly(figure: Figure, seed: Int) {
  var rig = figure.rig(), rng = random.new(seed)
  for _ in 0..10 {
    meddle(edit rig, edit rng)
    for _ in 0..25 {
      rig.tick()
      expect not passes_through_itself(rig)
      expect_rules_to_hold(rig)
    }
  }

  rig.let_go()
  for crease in 0..rig.springs.size {
    rig.remove_tape(crease)
    rig.relax(crease)
  }

  run(edit rig, 200)
  expect distance_from_home(rig) < 0.005
}

// Among these seeds are ones that once left a figure upside down, jammed or tangled in itself.
test "the bird survives rough handling" {
  set_time_limit(120s)
  for seed in [1, 2, 3, 4, 5, 31] { handle_roughly(:bird, seed) }
}

test "the beak survives rough handling" {
  set_time_limit(120s)
  for seed in 10..30 { handle_roughly(:beak, seed) }
}

test "the pleats survive rough handling" {
  set_time_limit(120s)
  for seed in [6, 11, 14, 33, 53] { handle_roughly(:pleats, seed) }
}
