// Tape shut closes a crease before it tapes it, however the figure stood.
import math { tau }
import random
import test_tabs { css, open_tab, wait }
import ./bench { Bench }
import ./figure { Figure }
import ./geometry { spot }
import ./helpers {
  any_crease_of, degrees_of, grab, lens_of, open_figure, pull_handle, run, set_crease,
  steps_a_second,
}

test "the beak's throat is taped shut after it has been pressed open" {
  var bench = Bench(:beak)
  set_crease(edit bench, "Throat", :pressed_low)
  set_crease(edit bench, "Throat", :taped_shut)
  expect degrees_of(bench, "Throat") >= 170.0
}

test "the bird's wing is taped shut while its tail stays pulled" with test_tabs {
  set_time_limit(120s)
  tab = open_figure(:bird)
  tab.click("Stay pulled")
  pull_handle(tab, :bird, spot(150.0, 0.0))
  tab.pointer_up()
  tab.click("Tape shut")
  wait(3s)
  expect tab.texts(css(".caption [role=status], #fold"))
    == ["That’s as far as it goes with the tape on.", "Valley, taped at 174°"]
}

test "the beak's notch is taped shut while the beak is showing off" with test_tabs {
  set_time_limit(120s)
  tab = open_tab("/")
  tab.set_frame_rate(20)
  tab.click("Chomping beak")
  tab.type("Crease", "Notch")
  wait(200ms)
  tab.click("Tape shut")
  wait(2500ms)
  words = tab.texts(css("#fold"))[0]
  degrees = words.strip_prefix("Valley, taped at ")?.strip_suffix("°")?.to_int()
  expect (degrees else panic("the page says {words}")) >= 170
}

// Tapes a crease shut, and says whether it ends as far shut as it does on a fresh figure, which
// freezing.tests records. One of the bird's flaps that has been disturbed may jam sooner.
fn tapes_shut(take bench: Bench, name: Str) -> Bool {
  var fresh = Bench(bench.figure)
  set_crease(edit fresh, name, :taped_shut)
  set_crease(edit bench, name, :taped_shut)
  crease = bench.rig.paper.pattern.crease_named(name)
  tape = bench.rig.paper.tapes[crease] else return false
  degrees = (tape * bench.rig.paper.pattern.creases[crease].angle.sign()).to_degrees()
  degrees >= if name.ends_with("flap") { 60.0 } else { degrees_of(fresh, name) - 5.0 }
}

type Situation = pressed_open | staying_pulled | just_let_go | being_tugged

test "every crease is taped shut, whether it's pressed open, pulled, let go or tugged" {
  set_time_limit(300s)
  figure = each(Figure.all)
  (name, situation) = (any_crease_of(figure), each(Situation.all))
  var bench = Bench(figure)
  match situation {
    :pressed_open => set_crease(edit bench, name, :pressed_low)
    :staying_pulled | :just_let_go => {
      _ = grab(edit bench, figure.handle)
      lens = lens_of(bench)
      bench.drag(lens.project(bench.rig.home[bench.handle] + figure.stroke()).xy(), lens)
      run(edit bench, steps_a_second)
      bench.drop(lens, situation == :staying_pulled)
    }
    :being_tugged => {
      bench.start_tugging(1)
      run(edit bench, steps_a_second / 4)
    }
  }

  expect tapes_shut(bench, name)
}

// The crease may be pressed or stiffened. With the pin and the view anywhere, some corner is
// wrenched to and fro, and is then held, left pulled or let go.
fn tapes_shut_after_handling(figure: Figure, seed: Int) -> Bool {
  var bench = Bench(figure), rng = random.new(seed)
  pattern = copy bench.rig.paper.pattern
  crease = rng.below(pattern.creases.size)
  if rng.below(3) == 0 { bench.press(crease, 6.0 * rng.float() - 3.0) }
  if rng.below(3) == 0 { bench.stiffen(crease, 100) }
  bench.hold(rng.below(pattern.corners.size))
  bench.camera.orbit(400.0 * rng.float() - 200.0, 200.0 * rng.float() - 100.0)
  start = grab(edit bench, pattern.corners[rng.below(pattern.corners.size)].name)
  for _ in 0..=rng.below(3) {
    way = tau * rng.float()
    bench.drag(start + spot(way.cos(), way.sin()) * 500.0 * rng.float(), lens_of(bench))
    run(edit bench, rng.below(steps_a_second))
  }

  if rng.below(3) != 0 { bench.drop(lens_of(bench), rng.below(2) == 0) }
  tapes_shut(bench, pattern.creases[crease].name)
}

type SurveyedSeed = Int where 0 <= it < 1000

test "a crease is taped shut after any handling" (figure: Figure, seed: SurveyedSeed) {
  set_time_limit(120s)
  expect tapes_shut_after_handling(figure, seed)
}
