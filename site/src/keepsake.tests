import ./bench { Bench }
import ./geometry { axes }
import ./helpers { most_work, run }
import ./motion/forces { propose }
import ./motion/helpers as motion { distance_from_home, passes_through_itself }
import ./motion/rig { Pull, Rig }

// The figure with its first crease taped as it is.
fn taped(figure: Figure) -> Keepsake {
  var bench = Bench(figure)
  bench.tape(bench.chosen)
  bench.keepsake()
}

fn opened(kept: Keepsake) -> Bench? { Bench.of(try Keepsake.read(kept.text())) }

test "the most work that a figure can have leaves a link 700 characters for its site" {
  bench = most_work(each(Figure.all), 100, ticks: 10)
  expect bench.keepsake().text().size <= 3300
  expect opened(bench.keepsake())?.rig.work() == bench.rig.work()
}

test "a text that's cut short anywhere, or has any one character changed, can't be read" {
  text = taped(:beak).text()
  expect Keepsake.read(text) == taped(:beak)
  for at in 0..text.size {
    other = if text[at] == 'a' { "b" } else { "a" }
    expect Keepsake.read(text[..at]) is none
    expect Keepsake.read("{text[..at]}{other}{text[at + 1..]}") is none
  }
}

test "nor can other bytes that have a good checksum" (junk: List<u8>) {
  code = codec.base64_url(junk)
  expect Keepsake.read("{code}.{checksum_of(code)}") is none
}

type Forgery =
  | stretched
  | not_a_number
  | corner_missing
  | crease_missing
  | crease_too_many
  | other_figure
  | tape_beaten
  | tape_not_a_number
  | pressed_too_far
  | pressed_to_no_number
  | too_vigorous
  | same_corner
  | no_such_pin
  | no_such_handle
  | inside_out

test "work that no folder could have left is refused" {
  var kept = taped(each(Figure.all))
  expect opened(kept) is not none
  (bench, corners) = (Bench(kept.figure), kept.shape.size)
  (crease, angle) = (bench.chosen, bench.rig.paper.angle_of(bench.chosen))
  match each(Forgery.all) {
    :stretched => kept.shape = kept.shape.map(((x, y, z)) => (1.011 * x, 1.011 * y, 1.011 * z))
    :not_a_number => kept.shape[3].1 = F64.nan()
    :corner_missing => kept.shape.truncate(corners - 1)
    :crease_missing => _ = kept.work.pop()
    :crease_too_many => kept.work.push(Treatment {})
    :other_figure => kept.figure = if kept.figure == :bird { :beak } else { :bird }
    :tape_beaten => kept.work[crease].tape = :on(angle + 0.6.to_radians())
    :tape_not_a_number => kept.work[crease].tape = :on(F64.nan())
    :pressed_too_far => kept.work[crease].pressed_to = 0.0
    :pressed_to_no_number => kept.work[crease].pressed_to = F64.nan()
    :too_vigorous => kept.vigor = 2.0
    :same_corner => kept.held = kept.handle
    :no_such_pin => kept.held = corners
    :no_such_handle => kept.handle = corners
    :inside_out => {
      kept.shape = kept.shape.map(((x, y, z)) => (-x, y, z))
      kept.work[crease].tape = :on(-angle)
    }
  }

  expect opened(kept) is none
}

test "paper that passes through itself is refused, though its faces and creases are in shape" {
  // The solver isn't told of any contacts, so it pulls the bird's tail into its wing.
  var paper = Figure.bird.folded()
  (tail, belly) = (paper.pattern.corner_named("Tail"), paper.pattern.corner_named("Belly"))
  pull = Pull {
    corner: tail,
    to: paper.points[paper.pattern.corner_named("Right wing tip")],
    sight: axes[1],
  }

  for _ in 0..100 {
    var rig = Rig(paper, belly, 1.7)
    if passes_through_itself(rig) { break }
    rig.pull_on(pull)
    expect paper.move_to(propose(rig, [], 0.004))
  }

  expect passes_through_itself(Rig(paper, belly, 1.7))
  for i, crease in paper.pattern.creases { expect paper.angle_of(i).is_near(crease.angle, 0.5) }
  shape = paper.points.map(at => (at.x, at.y, at.z))
  expect opened(Keepsake { ..Bench(:bird).keepsake(), shape }) is none
}

test "a shape that's far off the stage is brought back to the pin" {
  var kept = taped(each(Figure.all))
  kept.shape = kept.shape.map(((x, y, z)) => (x + 1e6, y, z))
  bench = opened(kept) else panic("it's a folding")
  expect distance_from_home(bench.rig) < 1e-6
}

test "a figure that only a pull had kept open comes back as it was folded" {
  var bench = Bench(:bird)
  bench.stiffen(0, 5)
  bench.start_tugging(1)
  run(edit bench, 45)
  expect distance_from_home(bench.rig) > 0.1
  expect distance_from_home((opened(bench.keepsake()) else panic("it was refused")).rig) == 0.0
}
