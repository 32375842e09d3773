// Tape shut closes a crease before it tapes it, however the figure stood.
import math { tau }
import random
import test_tabs { css, open_tab, wait }
import ./bench { Bench }
import ./figure { Figure }
import ./geometry { spot }
import ./helpers {
  any_crease_of, blames_tape, caption_and_fold, degrees_of, fold_of, grab, handle_pixel, lens_of,
  open_figure, pull_handle, rows_shown, run, set_crease, ticks_a_second, usual_pull,
}

test "the beak's throat is taped shut after it has been pressed open" {
  var bench = Bench(:beak)
  set_crease(edit bench, "Throat", :pressed_low)
  set_crease(edit bench, "Throat", :taped_shut)
  expect degrees_of(bench, "Throat") >= 170.0
}

test "the bird's wing is taped shut while its tail stays pulled" with test_tabs {
  set_time_limit(120s)
  tab = open_figure(:bird)
  tab.click("Stay pulled")
  pull_handle(tab, :bird, usual_pull(:bird))
  tab.pointer_up()
  tab.click("Tape shut")
  wait(3s)
  expect caption_and_fold(tab) == [blames_tape, "Valley, taped at 174°"]
}

test "the beak's notch is taped shut while the beak is showing off" with test_tabs {
  set_time_limit(120s)
  tab = open_tab("/")
  tab.set_frame_rate(20)
  tab.click("Chomping beak")
  tab.type("Crease", "Notch")
  wait(200ms)
  tab.click("Tape shut")
  wait(2500ms)
  words = fold_of(tab)
  degrees = words.strip_prefix("Valley, taped at ")?.strip_suffix("°")?.to_int()
  expect (degrees else panic("the page says {words}")) >= 170
}

test "a squeeze waits for a look at another figure, and can end short" with test_tabs {
  set_time_limit(120s)
  tab = open_figure(:beak)
  tab.type("Crease", "Throat")
  tab.type("Stiffness", "100")
  wait(1s)
  tab.type("Crease", "Notch")
  tab.click("Tape shut")
  wait(250ms)
  tab.click("Flapping bird")
  wait(5s)
  tab.click("Chomping beak")
  expect rows_shown(tab) == ["Notch: being squeezed shut…", "Throat: 100×"]
  wait(2s)
  expect rows_shown(tab) == ["Notch: taped at 154°", "Throat: 100×"]
}

// Tapes a crease shut, and returns the tape's angle in degrees.
fn taped_angle(take bench: Bench, name: Str) -> F64 {
  crease = bench.rig.paper.pattern.crease_named(name)
  bench.tape_shut(crease)
  for _ in 0..2 * ticks_a_second {
    bench.tick()
    tape = bench.rig.paper.tapes[crease] else continue
    return (tape * bench.rig.paper.pattern.creases[crease].angle.sign()).to_degrees()
  }

  panic("{name} wasn't taped within two seconds")
}

// Whether a crease is taped as far shut as on a fresh figure, which freezing.tests records. One of
// the bird's flaps that has been disturbed may jam sooner.
fn tapes_shut(bench: Bench, name: Str) -> Bool {
  least = if name.ends_with("flap") { 60.0 } else { taped_angle(Bench(bench.figure), name) - 5.0 }
  taped_angle(bench, name) >= least
}

type Situation = pressed_open | staying_pulled | just_let_go | being_tugged

test "every crease is taped shut, whether it's pressed open, pulled, let go or tugged" {
  set_time_limit(300s)
  figure = each(Figure.all)
  (name, situation) = (any_crease_of(figure), each(Situation.all))
  var bench = Bench(figure)
  match situation {
    :pressed_open => set_crease(edit bench, name, :pressed_low)
    :staying_pulled | :just_let_go => {
      _ = grab(edit bench, figure.handle)
      lens = lens_of(bench)
      bench.drag(lens.project(bench.rig.home[bench.handle] + figure.stroke()).xy(), lens)
      run(edit bench, ticks_a_second)
      bench.drop(lens, situation == :staying_pulled)
    }
    :being_tugged => {
      bench.start_tugging(1)
      run(edit bench, ticks_a_second / 4)
    }
  }

  expect tapes_shut(bench, name)
}

// The chosen crease may be pressed or stiffened. With the pin and the view anywhere, some corner is
// wrenched to and fro, and is then held, left pulled or let go.
fn handle(figure: Figure, seed: Int) -> Bench {
  var bench = Bench(figure), rng = random.new(seed)
  pattern = copy bench.rig.paper.pattern
  crease = rng.below(pattern.creases.size)
  bench.chosen = crease
  if rng.below(3) == 0 { bench.press(crease, 6.0 * rng.float() - 3.0) }
  if rng.below(3) == 0 { bench.stiffen(crease, 100) }
  bench.hold(rng.below(pattern.corners.size))
  bench.camera.orbit(400.0 * rng.float() - 200.0, 200.0 * rng.float() - 100.0)
  start = grab(edit bench, pattern.corners[rng.below(pattern.corners.size)].name)
  for _ in 0..=rng.below(3) {
    way = tau * rng.float()
    bench.drag(start + spot(way.cos(), way.sin()) * 500.0 * rng.float(), lens_of(bench))
    run(edit bench, rng.below(ticks_a_second))
  }

  if rng.below(3) != 0 { bench.drop(lens_of(bench), rng.below(2) == 0) }
  bench
}

fn chosen_in(bench: Bench) -> Text { bench.rig.paper.pattern.creases[bench.chosen].name }

// Every one of these seeds has been tried with each figure, and only `short_squeezes` fall short.
// A change to the motion may move those, so survey them again with:
//
//     stet eval site/src/shutting.tests --for 1h \
//       'bench = handle(each(Figure.all), each(0..1000)); tapes_shut(bench, chosen_in(bench))'
type SurveyedSeed = Int where 0 <= it < 1000

// Each has the angle at which it's taped.
const short_squeezes = [
  (Figure.bird, 186, 164.0),
  (Figure.bird, 553, 31.0),
  (Figure.bird, 697, 165.0),
  (Figure.beak, 860, 167.0),
  (Figure.pleats, 186, 168.0),
  (Figure.pleats, 190, 168.0),
  (Figure.pleats, 288, 162.0),
]

test "a crease is taped shut after any handling" (figure: Figure, seed: SurveyedSeed) {
  set_time_limit(120s)
  if short_squeezes.any(short => short.0 == figure and short.1 == seed) { return }
  bench = handle(figure, seed)
  expect tapes_shut(bench, chosen_in(bench))
}

test "the short squeezes end where they did, and come off the list once they're mended" {
  (figure, seed, degrees) = each(short_squeezes)
  bench = handle(figure, seed)
  expect taped_angle(bench, chosen_in(bench)).is_near(degrees, 1.0)
}

// In these the creases ease off late in the squeeze, which mustn't count as the hand's last try.
test "a hand that waited for a long squeeze pulls as far as one that starts afterward" {
  (figure, seed) =
    each((Figure.bird, 97), (Figure.beak, 131), (Figure.beak, 741), (Figure.beak, 987))
  var bench = handle(figure, seed)
  bench.tape_shut(bench.chosen)
  run(edit bench, 3 * ticks_a_second)
  first = handle_pixel(bench)
  bench.tape_shut(bench.chosen)
  run(edit bench, 3 * ticks_a_second)
  expect (handle_pixel(bench) - first).length() < 5.0
}
