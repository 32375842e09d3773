// Whatever a person does, in whatever order, the paper keeps its rules at every tick.
import random
import ./bench { Bench }
import ./figure { Figure }
import ./geometry { spot }
import ./helpers { either_side_of, lens_of, sides_of, ticks_a_second, ways }
import ./motion/helpers as motion { expect_rules_to_hold, passes_through_itself }
import ./shelf { Shelf }

// A tape that has been asked for. One that's squeezed shut first has an angle within two seconds.
type Tape = squeezing(ticks: Int) | on(angle: F64)

// `tapes` is a plain record of the tapes that there should be, on every figure.
data Session { bench: Bench, shelf: Shelf = Shelf(), tapes: Map<(Figure, Size), Tape> = Map() }

// Does one of the things that the page can do to a bench. Few creases are used, so that one is
// often taped twice, or freed while it's being squeezed.
fn Session.meddle(edit self, edit rng: random.Rng, first_crease: Int) {
  (figure, lens) = (@bench.figure, lens_of(@bench))
  corner = rng.below(@bench.rig.home.size)
  crease =
    either_side_of(@bench, (first_crease + 3 * rng.below(3)) % @bench.rig.springs.size, edit rng)
  both_sides = rng.below(2) == 0
  sides = sides_of(@bench, crease, both_sides)
  anywhere = spot(2400.0 * rng.float() - 800.0, 2000.0 * rng.float() - 660.0)
  match rng.below(22) {
    0 | 1 => {
      @bench.grab(1, @bench.pixel_of(corner, lens), lens)
      @bench.drag(anywhere, lens)
    }
    2 => {
      @bench.grab(1, @bench.pixel_of(@bench.rig.held, lens), lens)
      @bench.drag(@bench.pixel_of(corner, lens), lens)
    }
    3 => @bench.drag(anywhere, lens)
    4 | 5 => @bench.drop(lens, rng.below(2) == 0)
    6 => @bench.choose_held(corner)
    7 => @bench.choose_handle(corner)
    8 => {
      way = ways[rng.below(4)]
      for _ in 0..=rng.below(5) { @bench.nudge(way) }
    }
    9 => @bench.let_go()
    10 => @bench.toggle_tugging()
    11 => {
      @bench.camera.orbit(anywhere.x, anywhere.y)
      @bench.camera.zoom(0.3 + 3.0 * rng.float())
    }
    12 => @bench.stiffen(crease, 100, both_sides: both_sides)
    13 => @bench.press(crease, 8.0 * rng.float() - 4.0, both_sides: both_sides)
    14 => @bench.relax(crease, both_sides: both_sides)
    15 | 16 => {
      for side in sides {
        if @tapes.get((figure, side)) is some(:on(_)) { continue }
        @tapes[(figure, side)] = :on(@bench.rig.paper.angle_of(side))
      }

      @bench.tape(crease, both_sides: both_sides)
    }
    17 | 18 => {
      for side in sides {
        if @tapes.get((figure, side)) is some(:on(_)) { continue }
        @tapes[(figure, side)] = :squeezing(0)
      }

      @bench.tape_shut(crease, both_sides: both_sides)
    }
    19 => {
      for side in sides { _ = @tapes.swap_remove((figure, side)) }
      @bench.remove_tape(crease, both_sides: both_sides)
    }
    else => if @shelf.bring_out(Figure.all[rng.below(3)], edit @bench) { @bench.start_tugging(2) }
  }
}

fn Session.tick(edit self) {
  @bench.tick()
  for crease, tape in @bench.rig.paper.tapes {
    :squeezing(ticks) = (@tapes.get((@bench.figure, crease)) else continue) else continue
    expect ticks < 2 * ticks_a_second
    @tapes[(@bench.figure, crease)] = if tape is none {
      :squeezing(ticks + 1)
    } else {
      :on(@bench.rig.paper.angle_of(crease))
    }
  }
}

fn Session.expect_all_well(self) {
  rig = @bench.rig
  expect_rules_to_hold(rig)
  expect not passes_through_itself(rig)
  for crease, tape in rig.paper.tapes {
    expect tape
      == if @tapes.get((@bench.figure, crease)) is some(:on(angle)) { some(angle) } else { none }
  }

  expect @bench.handle != rig.held
  if rig.pull is some(pull) { expect pull.corner == @bench.handle }
  if @bench.hand is :dragging(..) | :parked { expect rig.pull is not none }
}

test "the paper and its tapes outlast anything that's done to a bench" (figure: Figure, seed: u32) {
  set_time_limit(120s)
  var rng = random.new(seed), session = Session { bench: Bench(figure) }
  first_crease = rng.below(100)
  for _ in 0..30 {
    session.meddle(edit rng, first_crease)
    session.expect_all_well()
    for _ in 0..rng.below(20) {
      session.tick()
      session.expect_all_well()
    }
  }
}
