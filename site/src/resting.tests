// Whatever is done to a figure, it comes to rest once the hand stops.
import math { tau }
import random
import test_tabs { BrowserTab, css, wait }
import ./bench { Bench }
import ./figure { Figure }
import ./geometry { Spot, spot }
import ./helpers {
  bird_hint, blames_stretch, blames_tape, caption_and_fold, degrees_of, drag, drag_on_page,
  expect_to_rest, half_a_second, lens_of, make_handle, open_figure, pixels_of, run, slide,
  spread_of, ticks_a_second, usual_pull, ways,
}
import ./motion/helpers as motion { distance_from_home }

// The farthest that any corner goes in a tenth of a second, in pixels.
fn first_move(edit bench: Bench) -> F64 {
  before = pixels_of(bench)
  run(edit bench, 6)
  after = pixels_of(bench)
  List.filled_by(before.size, i => (after[i] - before[i]).length()).max() else 0.0
}

test "the bird rests with its beak pulled down" {
  var bench = Bench(:bird)
  _ = drag(edit bench, "Beak", spot(0.0, 150.0), half_a_second)
  expect_to_rest(edit bench)
  expect bench.rig.is_taut() and distance_from_home(bench.rig) > 0.5
}

test "the bird rests with a flap left pulled, and springs back when it's let go" {
  var bench = Bench(:bird)
  _ = drag(edit bench, "Left rear flap", spot(-60.0, 0.0), half_a_second)
  bench.drop(lens_of(bench), true)
  expect_to_rest(edit bench)
  expect distance_from_home(bench.rig) > 0.1

  bench.let_go()
  run(edit bench, 90)
  expect distance_from_home(bench.rig) < 0.005
  expect degrees_of(bench, "Left wing hinge").is_near(148.0, 0.5)
}

test "the bird rests when it's held by its chest" {
  var bench = Bench(:bird)
  bench.hold(bench.rig.paper.pattern.corner_named("Left chest"))
  _ = drag(edit bench, "Tail", spot(each(150.0, 160.0), 0.0), half_a_second)
  expect_to_rest(edit bench)
}

test "the bird rests with a tape on its wing" {
  var bench = Bench(:bird)
  bench.tape(bench.rig.paper.pattern.crease_named("Left leading edge"))
  _ = drag(edit bench, "Tail", usual_pull(:bird), half_a_second)
  expect_to_rest(edit bench)
  expect degrees_of(bench, "Left leading edge").is_near(134.0, 0.5)
}

test "the beak rests with a tape on its hook, and opens wider once that's removed" {
  var bench = Bench(:beak)
  hook = bench.rig.paper.pattern.crease_named("Hook")
  bench.tape(hook)
  _ = drag(edit bench, "Lower tip", usual_pull(:beak), half_a_second)
  expect_to_rest(edit bench)
  expect degrees_of(bench, "Hook").is_near(114.0, 0.5) and degrees_of(bench, "Throat") < 80.0

  bench.remove_tape(hook)
  expect first_move(edit bench) > 10.0
  expect_to_rest(edit bench)
  expect degrees_of(bench, "Throat") < 55.0
}

test "the pleats rest when they're crushed" {
  set_time_limit(120s)
  var bench = Bench(:pleats)
  _ = drag(edit bench, "Corner B1", spot(0.0, -100.0), half_a_second)
  expect_to_rest(edit bench)
}

test "the bird's usual pull rests part way, goes on to the end, and springs back" {
  var bench = Bench(:bird)
  pointer = drag(edit bench, "Tail", spot(40.0, 0.0), half_a_second)
  expect_to_rest(edit bench)
  expect degrees_of(bench, "Left wing hinge").is_near(106.0, 1.0) and not bench.rig.is_taut()

  slide(edit bench, pointer, spot(110.0, 0.0), half_a_second)
  expect_to_rest(edit bench)
  expect degrees_of(bench, "Left wing hinge").is_near(62.0, 1.0) and bench.rig.is_taut()

  bench.let_go()
  run(edit bench, 60)
  expect degrees_of(bench, "Left wing hinge").is_near(148.0, 0.5)
}

test "a hand that trembles by a pixel doesn't set the bird beating" {
  var bench = Bench(:bird), wing_tips = List<Spot>()
  pointer = drag(edit bench, "Beak", spot(0.0, 150.0), half_a_second)
  wing_tip = bench.rig.paper.pattern.corner_named("Left wing tip")
  for tick in 0..6 * ticks_a_second {
    bench.drag(pointer + spot(F64(tick / 5 % 2), 0.0), lens_of(bench))
    bench.tick()
    if tick >= 3 * ticks_a_second { wing_tips.push(bench.pixel_of(wing_tip, lens_of(bench))) }
  }

  expect spread_of(wing_tips) <= 2.0
}

test "a figure at rest follows a move of one pixel" {
  var bench = Bench(:bird)
  pointer = drag(edit bench, "Tail", spot(40.0, 0.0), half_a_second)
  run(edit bench, 4 * ticks_a_second)
  before = bench.pixel_of(bench.handle, lens_of(bench))
  bench.drag(pointer + spot(1.0, 0.0), lens_of(bench))
  run(edit bench, 6)
  expect (bench.pixel_of(bench.handle, lens_of(bench)) - before).x.is_near(1.0, 0.1)
}

// Drags any corner but the held one, any way, by up to 500 pixels.
fn drag_at_random(edit bench: Bench, edit rng: random.Rng) -> Spot {
  corners = bench.rig.paper.pattern.corners
  corner = (bench.rig.held + 1 + rng.below(corners.size - 1)) % corners.size
  way = tau * rng.float()
  drag(
    edit bench,
    corners[corner].name,
    spot(way.cos(), way.sin()) * 500.0 * rng.float(),
    half_a_second,
  )
}

// Does something at random that a person could do.
fn meddle(edit bench: Bench, edit rng: random.Rng) {
  (corner, crease) = (rng.below(bench.rig.home.size), rng.below(bench.rig.springs.size))
  match rng.below(10) {
    0 => bench.hold(corner)
    1 => bench.tape(crease)
    2 => bench.tape_shut(crease)
    3 => bench.stiffen(crease, 100)
    4 => bench.press(crease, 6.0 * rng.float() - 3.0)
    5 => bench.camera.orbit(400.0 * rng.float() - 200.0, 200.0 * rng.float() - 100.0)
    6 => bench.drop(lens_of(bench), rng.below(2) == 0)
    7 => {
      make_handle(edit bench, corner)
      way = ways[rng.below(4)]
      for _ in 0..=rng.below(20) {
        bench.nudge(way)
        run(edit bench, 2)
      }
    }
    else => _ = drag_at_random(edit bench, edit rng)
  }
}

fn expect_pull_to_rest(figure: Figure, seed: Int) {
  var bench = Bench(figure), rng = random.new(seed)
  bench.hold(rng.below(bench.rig.home.size))
  _ = drag_at_random(edit bench, edit rng)
  expect_to_rest(edit bench)
}

fn expect_session_to_rest(figure: Figure, seed: Int) {
  var bench = Bench(figure), rng = random.new(seed)
  _ = drag_at_random(edit bench, edit rng)
  for _ in 0..=rng.below(6) {
    run(edit bench, 20)
    meddle(edit bench, edit rng)
  }

  expect_to_rest(edit bench)
}

test "any pull comes to rest, wherever the pin is" (figure: Figure, seed: u32) {
  set_time_limit(120s)
  expect_pull_to_rest(figure, seed)
}

test "a figure comes to rest after anything that's done to it" (figure: Figure, seed: u32) {
  set_time_limit(120s)
  expect_session_to_rest(figure, seed)
}

test "a figure doesn't go on creeping, or slip after it seems to have stopped" {
  set_time_limit(120s)
  expect_pull_to_rest(:pleats, 64)
  expect_session_to_rest(:bird, 3)
}

test "a figure at rest answers at once when the hand moves back" (figure: Figure, seed: u32) {
  set_time_limit(120s)
  var bench = Bench(figure), rng = random.new(seed)
  start = pixels_of(bench)
  _ = drag_at_random(edit bench, edit rng)
  run(edit bench, 4 * ticks_a_second)
  way_back = start[bench.handle] - bench.pixel_of(bench.handle, lens_of(bench))
  bench.drag(start[bench.handle], lens_of(bench))
  expect first_move(edit bench) >= min(5.0, way_back.length() / 2.0)
}

type Change = stiffen | press | relax | tape_shut | remove_tape | move_pin | let_go | press_key

test "a figure at rest answers any other change at once" {
  change = each(Change.all)
  var bench = Bench(:bird)
  pattern = copy bench.rig.paper.pattern
  hinge = pattern.crease_named("Left wing hinge")
  if change == :relax { bench.press(hinge, 2.0) }
  if change == :remove_tape { bench.tape(hinge) }
  _ = drag(edit bench, "Tail", spot(40.0, 0.0), half_a_second)
  bench.drop(lens_of(bench), true)
  run(edit bench, 4 * ticks_a_second)

  match change {
    :stiffen => bench.stiffen(hinge, 100)
    :press => bench.press(hinge, 1.0)
    :relax => bench.relax(hinge)
    :tape_shut => bench.tape_shut(hinge)
    :remove_tape => bench.remove_tape(hinge)
    :move_pin => bench.hold(pattern.corner_named("Nape"))
    :let_go => bench.let_go()
    :press_key => bench.nudge(spot(1.0, 0.0))
  }

  expect first_move(edit bench) > 2.0
}

// The caption and the chosen crease's angle, which have to stay the same from three seconds to ten.
fn unchanging_words(tab: BrowserTab) -> List<Text> {
  wait(3s)
  first = caption_and_fold(tab)
  for _ in 0..28 {
    wait(250ms)
    expect caption_and_fold(tab) == first
  }

  first
}

test "the page shows one caption and one angle while the hand is still" with test_tabs {
  set_time_limit(120s)
  tab = open_figure(:bird)
  tab.type("Hold", "Left chest")
  drag_on_page(tab, :bird, "Tail", usual_pull(:bird))
  expect unchanging_words(tab)[0] == blames_stretch
}

test "a corner that stays pulled rests on the page, until Esc lets it go" with test_tabs {
  set_time_limit(120s)
  tab = open_figure(:bird)
  tab.click("Stay pulled")
  drag_on_page(tab, :bird, "Left rear flap", spot(-60.0, 0.0))
  tab.pointer_up()
  expect unchanging_words(tab)[0] == blames_stretch
  expect tab.value("Pull") == "Left rear flap"

  tab.press("escape")
  expect unchanging_words(tab) == [bird_hint, "Valley, folded to 148°"]
}

test "a figure that's at rest on the page wakes when its tape is removed" with test_tabs {
  set_time_limit(120s)
  tab = open_figure(:beak)
  tab.type("Crease", "Hook")
  tab.click("Tape as it is")
  drag_on_page(tab, :beak, "Lower tip", usual_pull(:beak))
  expect unchanging_words(tab) == [blames_tape, "Valley, taped at 114°"]

  tab.press_in("Remove tape", "enter")
  wait(150ms)
  expect not tab.is_visible("Valley, folded to 114°")
  expect unchanging_words(tab)
    == ["Holding “Left cheek” and pulling “Lower tip”.", "Valley, folded to 57°"]
}
