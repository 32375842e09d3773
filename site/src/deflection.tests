import ./figure { Figure }
import ./geometry { axes }
import ./motion/helpers { run, tug }
import ./motion/rig { Pull }

test "no crease is deflected in a figure at rest" (figure: Figure) {
  expect most_deflected(figure.rig(), 3).is_empty()
}

fn part_cheeks(edit rig: Rig, distance: F64) {
  corner = rig.paper.pattern.corner_named("Right cheek")
  rig.pull_on(Pull { corner, to: rig.home[corner] - axes[0] * distance, sight: axes[2] })
  run(edit rig, 50)
}

test "the beak's creases open as it's pulled wide, and close as it's pushed" {
  var rig = Figure.beak.rig()
  throat = rig.paper.pattern.crease_named("Throat")
  part_cheeks(edit rig, 0.29)

  // The cheeks are each 0.75 from the throat, and have gone from 0.814 apart to 1.104.
  expected = 2.0 * ((0.552 / 0.75).asin() - (0.407 / 0.75).asin()).to_degrees()
  deflection = deflection_of(rig, throat) else panic("the throat is working")
  expect deflection.is_opening and deflection.degrees.is_near(expected, 1.0)

  part_cheeks(edit rig, -0.12)
  expect deflection_of(rig, throat)?.is_opening == false
}

test "the most deflected come first, and a taped crease isn't among them" {
  var rig = Figure.bird.rig()
  tug(edit rig, :bird, 0.5)
  top = most_deflected(rig, 3)
  expect top.size == 3
  for crease in 0..rig.springs.size {
    is_listed = top.any(deflection => deflection.crease == crease)
    expect is_listed or rig.opening_of(crease).abs().to_degrees() < top[2].degrees + 1.0
  }

  rig.tape(top[0].crease)
  run(edit rig, 1)
  expect deflection_of(rig, top[0].crease) is none
}
