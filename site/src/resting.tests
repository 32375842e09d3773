// Whatever is done to a figure, it comes to rest once the hand stops.
import test_tabs { BrowserTab, css, wait }
import ./bench { Bench }
import ./figure { Figure }
import ./geometry { Spot, spot }
import ./helpers { corner_pixel, model, open_figure }
import ./motion/helpers as motion { distance_from_home }
import ./picture/camera { Lens }

const steps_a_second = 60

// The stage is this size in a window of 1280 by 800.
fn lens_of(bench: Bench) -> Lens { bench.camera.lens(spot(808.8125, 679.625)) }

fn pixels_of(bench: Bench) -> List<Spot> {
  List.filled_by(bench.rig.home.size, corner => bench.pixel_of(corner, lens_of(bench)))
}

fn degrees_of(bench: Bench, crease: Str) -> F64 {
  bench.rig.paper.angle_of(bench.rig.paper.pattern.crease_named(crease)).abs().to_degrees()
}

fn run(edit bench: Bench, steps: Int) {
  for _ in 0..steps { bench.step() }
}

// Moves the pointer in half a second, and returns where it ends.
fn slide(edit bench: Bench, from: Spot, by: Spot) -> Spot {
  for step in 1..=30 {
    bench.drag(from + by * (F64(step) / 30.0), lens_of(bench))
    bench.step()
  }

  from + by
}

// A corner that's chosen first can be taken even if it's hidden.
fn drag(edit bench: Bench, name: Str, by: Spot) -> Spot {
  corner = bench.rig.paper.pattern.corner_named(name)
  bench.choose_handle(corner)
  start = bench.pixel_of(corner, lens_of(bench))
  bench.grab(1, start, lens_of(bench))
  slide(edit bench, start, by)
}

// The most that any of the places has been from any other, or a little more.
fn spread_of(places: [Spot]) -> F64 {
  var low = places[0], high = places[0]
  for place in places { (low, high) = (low.min(place), high.max(place)) }
  (high - low).length()
}

// Waits three seconds, and then watches until ten. With the hand still, the caption depends only on
// whether the paper is taut.
fn expect_to_rest(edit bench: Bench) {
  run(edit bench, 3 * steps_a_second)
  was_taut = bench.rig.is_taut()
  var pixels = List<List<Spot>>(), angles = List<List<F64>>()
  for _ in 0..7 * steps_a_second {
    pixels.push(pixels_of(bench))
    angles.push(List.filled_by(bench.rig.springs.size, i => bench.rig.paper.angle_of(i)))
    bench.step()
    expect bench.rig.is_taut() == was_taut
  }

  for corner in 0..bench.rig.home.size { expect spread_of(pixels.map(it => it[corner])) <= 2.0 }
  for crease in 0..bench.rig.springs.size {
    expect spread_of(angles.map(it => spot(it[crease].to_degrees(), 0.0))) <= 1.0
  }
}

// The farthest that any corner goes in a tenth of a second, in pixels.
fn first_move(edit bench: Bench) -> F64 {
  before = pixels_of(bench)
  run(edit bench, 6)
  after = pixels_of(bench)
  List.filled_by(before.size, i => (after[i] - before[i]).length()).max() else 0.0
}

test "the bird rests with its beak pulled down" {
  var bench = Bench(:bird)
  _ = drag(edit bench, "Beak", spot(0.0, 150.0))
  expect_to_rest(edit bench)
  expect bench.rig.is_taut() and distance_from_home(bench.rig) > 0.5
}

test "the bird rests with a flap left pulled, and springs back when it's let go" {
  var bench = Bench(:bird)
  _ = drag(edit bench, "Left rear flap", spot(-60.0, 0.0))
  bench.drop(lens_of(bench), true)
  expect_to_rest(edit bench)
  expect distance_from_home(bench.rig) > 0.1

  bench.let_go()
  run(edit bench, 90)
  expect distance_from_home(bench.rig) < 0.005
  expect degrees_of(bench, "Left wing hinge").is_near(148.0, 0.5)
}

test "the bird rests when it's held by its chest" {
  var bench = Bench(:bird)
  bench.hold(bench.rig.paper.pattern.corner_named("Left chest"))
  _ = drag(edit bench, "Tail", spot(each(150.0, 160.0), 0.0))
  expect_to_rest(edit bench)
}

test "the bird rests with a tape on its wing" {
  var bench = Bench(:bird)
  bench.rig.tape(bench.rig.paper.pattern.crease_named("Left leading edge"))
  _ = drag(edit bench, "Tail", spot(150.0, 0.0))
  expect_to_rest(edit bench)
  expect degrees_of(bench, "Left leading edge").is_near(134.0, 0.5)
}

test "the beak rests with a tape on its hook, and opens wider once that's removed" {
  var bench = Bench(:beak)
  hook = bench.rig.paper.pattern.crease_named("Hook")
  bench.rig.tape(hook)
  _ = drag(edit bench, "Lower tip", spot(60.0, 260.0))
  expect_to_rest(edit bench)
  expect degrees_of(bench, "Hook").is_near(114.0, 0.5) and degrees_of(bench, "Throat") < 80.0

  bench.rig.remove_tape(hook)
  expect first_move(edit bench) > 10.0
  expect_to_rest(edit bench)
  expect degrees_of(bench, "Throat") < 55.0
}

test "the pleats rest when they're crushed" {
  set_time_limit(120s)
  var bench = Bench(:pleats)
  _ = drag(edit bench, "Corner B1", spot(0.0, -100.0))
  expect_to_rest(edit bench)
}

test "the bird's usual pull rests part way, goes on to the end, and springs back" {
  var bench = Bench(:bird)
  pointer = drag(edit bench, "Tail", spot(40.0, 0.0))
  expect_to_rest(edit bench)
  expect degrees_of(bench, "Left wing hinge").is_near(106.0, 1.0) and not bench.rig.is_taut()

  _ = slide(edit bench, pointer, spot(110.0, 0.0))
  expect_to_rest(edit bench)
  expect degrees_of(bench, "Left wing hinge").is_near(62.0, 1.0) and bench.rig.is_taut()

  bench.let_go()
  run(edit bench, 60)
  expect degrees_of(bench, "Left wing hinge").is_near(148.0, 0.5)
}

fn drag_on_page(tab: BrowserTab, figure: Figure, corner: Str, by: Spot) {
  start = corner_pixel(tab, figure, corner)
  tab.point_at(model(), start.x, start.y)
  tab.pointer_down()
  for move in 1..=10 {
    to = start + by * (F64(move) / 10.0)
    tab.point_at(model(), to.x, to.y)
    wait(50ms)
  }
}

// The caption and the chosen crease's angle, which have to stay the same from three seconds to ten.
fn words_at_rest(tab: BrowserTab) -> List<Text> {
  words = css(".caption [role=status], #fold")
  wait(3s)
  first = tab.texts(words)
  for _ in 0..28 {
    wait(250ms)
    expect tab.texts(words) == first
  }

  first
}

test "the page shows one caption and one angle while the hand is still" with test_tabs {
  set_time_limit(120s)
  tab = open_figure(:bird)
  tab.type("Hold", "Left chest")
  drag_on_page(tab, :bird, "Tail", spot(150.0, 0.0))
  expect words_at_rest(tab)[0] == "That’s as far as it goes without stretching the paper."
}

test "a corner that stays pulled rests on the page, until Esc lets it go" with test_tabs {
  set_time_limit(120s)
  tab = open_figure(:bird)
  tab.click("Stay pulled")
  drag_on_page(tab, :bird, "Left rear flap", spot(-60.0, 0.0))
  tab.pointer_up()
  expect words_at_rest(tab)[0] == "That’s as far as it goes without stretching the paper."
  expect tab.value("Pull") == "Left rear flap"

  tab.press("escape")
  expect words_at_rest(tab) == ["Pull the tail, and the wings flap.", "Valley, folded to 148°"]
}

test "a figure that's at rest on the page wakes when its tape is removed" with test_tabs {
  set_time_limit(120s)
  tab = open_figure(:beak)
  tab.type("Crease", "Hook")
  tab.click("Tape as it is")
  drag_on_page(tab, :beak, "Lower tip", spot(60.0, 260.0))
  expect words_at_rest(tab)
    == ["That’s as far as it goes with the tape on.", "Valley, taped at 114°"]

  tab.press_in("Remove tape", "enter")
  wait(150ms)
  expect not tab.is_visible("Valley, folded to 114°")
  expect words_at_rest(tab)
    == ["Holding “Left cheek” and pulling “Lower tip”.", "Valley, folded to 53°"]
}
