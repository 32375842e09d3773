// While the hand goes on in one direction, a figure follows it and then stays at its limit.
import math { tau }
import random
import test_tabs { css, wait }
import ./bench { Bench }
import ./caption { caption_for }
import ./figure { Figure }
import ./geometry { Spot, spot }
import ./helpers {
  Setting, any_crease_of, blames_nothing, blames_stretch, caption_and_fold, degrees_of,
  expect_to_rest, grab, grab_on_page, half_a_second, handle_pixel, is_gauge_low, lens_of,
  make_handle, model, open_figure, run, set_crease, steady_path, ticks_a_second, usual_pull, ways,
}

// How often an angle turns back, counting only swings of at least 10°.
fn turns_in(degrees: [F64]) -> Int {
  var low = degrees[0], high = degrees[0], is_rising: Bool? = none, swings = 0
  for angle in degrees {
    (low, high) = (min(low, angle), max(high, angle))
    rises = is_rising != true and angle - low >= 10.0
    if rises or (is_rising != false and high - angle >= 10.0) {
      (low, high) = (angle, angle)
      is_rising = rises
      swings += 1
    }
  }

  max(swings - 1, 0)
}

test turns_in {
  [148.0, 100.0, 50.0]                 => 0
  [148.0, 50.0, 59.0, 50.0, 59.0]      => 0
  [148.0, 50.0, 55.0, 60.0]            => 1
  [50.0, 75.0, 70.0, 80.0, 70.0, 80.0] => 2
}

fn changes_in<T: Equal>(values: [T]) -> Int {
  var changes = 0
  for i in 1..values.size {
    if values[i] != values[i - 1] { changes += 1 }
  }

  changes
}

// Each crease's angle in degrees, whether the paper was taut, and the caption, at every tick of a
// pull. The handle was at `start` before it.
data Film { start: Spot, angles: List<List<F64>>, tautness: List<Bool>, captions: List<Text> }

// Takes so many ticks, and moves the hand before each. They're numbered from 1.
fn film(edit bench: Bench, ticks: Int, move_hand: fn(edit Bench, Int)) -> Film {
  var seen = Film {
    start: handle_pixel(bench),
    angles: bench.rig.springs.map(_ => List<F64>()),
    tautness: [],
    captions: [],
  }

  var stale_ticks = 0
  for tick in 0..=ticks {
    if tick > 0 {
      move_hand(edit bench, tick)
      bench.tick()
    }

    for i in 0..seen.angles.size {
      seen.angles[i].push(bench.rig.paper.angle_of(i).to_degrees())
    }

    seen.tautness.push(bench.rig.is_taut())

    // Taking hold isn't a change of caption. A reason may lag, but not by more than a second.
    if tick > 0 { seen.captions.push(caption_for(bench)) }
    is_stale = caption_for(bench) == blames_stretch and is_gauge_low(bench)
    stale_ticks = if is_stale { stale_ticks + 1 } else { 0 }
    expect stale_ticks <= ticks_a_second
  }

  seen
}

fn Film.flickers(self) -> Bool { changes_in(@tautness) >= 5 or changes_in(@captions) >= 5 }

fn Film.least_degrees(self, bench: Bench, crease: Str) -> F64 {
  @angles[bench.rig.paper.pattern.crease_named(crease)].map(it => it.abs()).min()
    else panic("a film has a first frame")
}

fn expect_no_beat(seen: Film) {
  for degrees in seen.angles { expect turns_in(degrees) < 5 }
  expect not seen.flickers()
}

// The pointer goes to the next of these places at each tick.
fn film_path(edit bench: Bench, path: [Spot]) -> Film {
  film(edit bench, path.size, (it, tick) => it.drag(path[tick - 1], lens_of(it)))
}

fn film_slide(edit bench: Bench, from: Spot, by: Spot, ticks: Int) -> Film {
  film_path(edit bench, steady_path(from, by, ticks))
}

// Drags a corner for three seconds.
fn film_slow_drag(edit bench: Bench, name: Str, by: Spot) -> Film {
  start = grab(edit bench, name)
  film_slide(edit bench, start, by, 3 * ticks_a_second)
}

test "the wings don't beat while the bird's beak is pulled" {
  var bench = Bench(:bird)
  seen = film_slow_drag(edit bench, "Beak", spot(250.0, 0.0))
  expect_no_beat(seen)
  expect seen.least_degrees(bench, "Left wing hinge") < 80.0
  expect_to_rest(edit bench)
  expect degrees_of(bench, "Left wing hinge") < 80.0 and bench.rig.is_taut()
}

test "the wings don't beat with a tape on one of them" {
  var bench = Bench(:bird)
  edge = bench.rig.paper.pattern.crease_named("Left leading edge")
  bench.tape(edge)
  seen = film_slow_drag(edit bench, "Tail", spot(250.0, 0.0))
  expect_no_beat(seen)
  expect seen.angles[edge].all(degrees => degrees.abs().is_near(134.0, 0.5))
  expect seen.least_degrees(bench, "Left wing hinge") < 115.0
}

test "the wings don't beat when the bird is held by its hip" {
  var bench = Bench(:bird)
  bench.hold(bench.rig.paper.pattern.corner_named("Right hip"))
  seen = film_slow_drag(edit bench, "Tail", spot(250.0, 0.0))
  expect_no_beat(seen)
  expect seen.least_degrees(bench, "Left wing hinge") < 90.0
}

test "the beak doesn't beat while its bend is pulled down" {
  var bench = Bench(:beak)
  seen = film_slow_drag(edit bench, "Bend", spot(0.0, 250.0))
  expect_no_beat(seen)
  expect seen.least_degrees(bench, "Upper ridge") < 90.0
}

test "the usual pulls go all the way when they're slow" {
  var bird = Bench(:bird), beak = Bench(:beak), pleats = Bench(:pleats)
  expect_no_beat(film_slow_drag(edit bird, "Tail", spot(250.0, 0.0)))
  expect_to_rest(edit bird)
  expect degrees_of(bird, "Left wing hinge").is_near(62.0, 3.0) and bird.rig.is_taut()

  expect_no_beat(film_slow_drag(edit beak, "Lower tip", usual_pull(:beak)))
  expect_to_rest(edit beak)
  expect degrees_of(beak, "Throat").is_near(50.0, 3.0)

  expect_no_beat(film_slow_drag(edit pleats, "Corner G6", usual_pull(:pleats)))
  expect_to_rest(edit pleats)
  expect degrees_of(pleats, "Zigzag D3").is_near(45.0, 3.0)
}

test "the wings flap with a hand that goes to and fro" {
  var bench = Bench(:bird)
  (start, by) = (grab(edit bench, "Tail"), usual_pull(:bird))
  for _ in 0..4 {
    out = film_slide(edit bench, start, by, half_a_second)
    expect out.least_degrees(bench, "Left wing hinge") < 65.0
    _ = film_slide(edit bench, start + by, -by, half_a_second)
    expect degrees_of(bench, "Left wing hinge") > 130.0
  }
}

test "the pin doesn't rock pleats that are pulled to the point of overturning" {
  set_time_limit(120s)
  var bench = Bench(:pleats)
  bench.hold(bench.rig.paper.pattern.corner_named("Corner E3"))
  start = grab(edit bench, "Corner F2")
  seen = film_slide(edit bench, start, spot(133.0, -335.0), 6 * ticks_a_second)
  expect_no_beat(seen)
}

test "none of the bird's corners makes it beat, whichever way it's dragged" {
  set_time_limit(120s)
  var bench = Bench(:bird)
  corner = each(0..bench.rig.home.size)
  if corner == bench.rig.held { return }
  name = copy bench.rig.paper.pattern.corners[corner].name
  expect_no_beat(film_slow_drag(edit bench, name, each(ways) * 250.0))
}

test "no single tape makes the bird beat when its tail is pulled" {
  set_time_limit(120s)
  var bench = Bench(:bird)
  bench.tape(each(0..bench.rig.springs.size))
  expect_no_beat(film_slow_drag(edit bench, "Tail", spot(250.0, 0.0)))
}

test "no crease that's taped shut or pressed makes the bird beat, or keeps it from resting" {
  set_time_limit(300s)
  var bench = Bench(:bird)
  set_crease(edit bench, any_crease_of(:bird), each(Setting.all))
  expect_no_beat(film_slow_drag(edit bench, "Tail", spot(250.0, 0.0)))
  expect_to_rest(edit bench)
}

// A figure with its pin in any corner, any other corner chosen, and up to three creases changed.
fn set_up_at_random(figure: Figure, edit rng: random.Rng) -> Bench {
  var bench = Bench(figure)
  bench.hold(rng.below(bench.rig.home.size))
  make_handle(edit bench, rng.below(bench.rig.home.size))
  for _ in 0..rng.below(4) {
    crease = rng.below(bench.rig.springs.size)
    match rng.below(4) {
      0 => bench.tape(crease)
      1 => bench.tape_shut(crease)
      2 => bench.stiffen(crease, 100)
      else => bench.press(crease, 6.0 * rng.float() - 3.0)
    }
  }

  run(edit bench, ticks_a_second)
  bench
}

type Means = drag | key

// Sets a figure up and pulls it, all as the seed says. A drag takes from one second to six, and its
// places are whole pixels, like a real pointer's. A key repeats from 12 to 30 times a second.
fn draw_pull(means: Means, figure: Figure, seed: Int) -> (Bench, Film) {
  var rng = random.new(seed), bench = set_up_at_random(figure, edit rng)
  if means == :key {
    (way, period) = (ways[rng.below(4)], 2 + rng.below(4))
    keyed = hold_key(edit bench, way, period)
    return (bench, keyed)
  }

  name = copy bench.rig.paper.pattern.corners[bench.handle].name
  start = grab(edit bench, name)
  (way, ticks) = (tau * rng.float(), (1 + rng.below(6)) * ticks_a_second)
  by = spot(way.cos(), way.sin()) * (100.0 + 300.0 * rng.float())
  path = steady_path(start, by, ticks).map(at => spot(at.x.round(), at.y.round()))
  dragged = film_path(edit bench, path)
  (bench, dragged)
}

fn Film.most_turns(self) -> Int { @angles.map(degrees => turns_in(degrees)).max() else 0 }

// Every one of these seeds has been tried, with each figure and both means, and only `odd_pulls`
// beat. A change to the motion may move some of them, so survey them again with:
//
//     stet eval site/src/beating.tests --for 2h \
//       'draw_pull(each(Means.all), each(Figure.all), each(0..1000)).1.most_turns() >= 5'
type SurveyedSeed = Int where 0 <= it < 1000

const odd_pulls = [
  (Means.drag, Figure.pleats, 17),
  (Means.drag, Figure.pleats, 151),
  (Means.drag, Figure.pleats, 458),
  (Means.drag, Figure.pleats, 552),
  (Means.drag, Figure.pleats, 553),
  (Means.key, Figure.pleats, 407),
  (Means.key, Figure.pleats, 785),
  (Means.key, Figure.pleats, 898),
]

// A failure here is always new.
test "no surveyed pull beats, but for the odd ones" (figure: Figure, seed: SurveyedSeed) {
  set_time_limit(120s)
  means = each(Means.all)
  if not odd_pulls.has((means, figure, seed)) { expect_no_beat(draw_pull(means, figure, seed).1) }
}

test "the odd pulls turn back five or six times, and come off the list once they're mended" {
  set_time_limit(120s)
  (means, figure, seed) = each(odd_pulls)
  (_, seen) = draw_pull(means, figure, seed)
  expect 5 <= seen.most_turns() <= 6 and not seen.flickers()
}

// In these a crease would swing to and fro for as long as it was squeezed.
test "a squeeze that can't settle ends before it beats" {
  expect_no_beat(draw_pull(:drag, :bird, each(382, 1383, 2088, 2340)).1)
}

// A new seed can meet an odd pull of the pleats that isn't listed, so they alone are allowed as
// many turns as those have. Of 6,000 pulls of each figure, 15 of the pleats' beat, one of the
// bird's and none of the beak's. Two of those would fail here if they were drawn: the pleats' drag
// with seed 1880 turns back ten times, and the bird's held key with seed 2152 does five times.
test "no pull beats more than the odd ones do, and it rests afterward" (figure: Figure, seed: u32) {
  set_time_limit(120s)
  (pulled, seen) = draw_pull(each(Means.all), figure, seed)
  expect seen.most_turns() <= if figure == :pleats { 6 } else { 4 }
  expect not seen.flickers()

  var bench = pulled
  expect_to_rest(edit bench)
}

// Its tape alone has taken 0.42 of the gap between two layers, and a second try gains 14 pixels.
test "layers that only a tape presses together aren't blamed for a short pull" {
  var bench = draw_pull(:key, :beak, 452).0
  expect_to_rest(edit bench)
  expect caption_for(bench) == blames_nothing
}

// One drawn pull may end anywhere, but together they show a figure that gives up early.
fn mean_reach(means: Means, figure: Figure) -> F64 {
  var total = 0.0
  for seed in 0..30 {
    (bench, seen) = draw_pull(means, figure, seed)
    total += (handle_pixel(bench) - seen.start).length()
  }

  total / 30.0
}

test "drawn pulls go as far as they did, whatever has been done to the pin and the creases" {
  set_time_limit(120s)
  (means, figure, pixels) = each(
    (Means.drag, Figure.bird, 80.0),
    (Means.drag, Figure.beak, 108.0),
    (Means.drag, Figure.pleats, 115.0),
    (Means.key, Figure.bird, 81.0),
    (Means.key, Figure.beak, 127.0),
    (Means.key, Figure.pleats, 160.0),
  )
  expect mean_reach(means, figure) >= 0.97 * pixels
}

// Holds an arrow key for three seconds, in which it repeats every `period` ticks.
fn hold_key(edit bench: Bench, way: Spot, period: Int) -> Film {
  film(edit bench, 3 * ticks_a_second, (it, tick) => if tick % period == 1 { it.nudge(way) })
}

test "a usual pull keeps within a few pixels of a slow hand" {
  (figure, by, most_lag) = each(
    (Figure.bird, spot(110.0, 0.0), 5.0),
    (Figure.beak, usual_pull(:beak), 2.5),
    (Figure.pleats, usual_pull(:pleats), 1.0),
  )
  var bench = Bench(figure)
  start = grab(edit bench, figure.handle)
  for pointer in steady_path(start, by, 3 * ticks_a_second) {
    bench.drag(pointer, lens_of(bench))
    bench.tick()
    expect (handle_pixel(bench) - pointer).length() < most_lag
  }
}

test "a figure at its limit answers at once when the hand comes back or turns aside" {
  (figure, name, by) = each(
    (Figure.bird, "Tail", spot(250.0, 0.0)),
    (Figure.bird, "Beak", spot(250.0, 0.0)),
    (Figure.beak, "Bend", spot(0.0, 250.0)),
  )
  var bench = Bench(figure)
  start = grab(edit bench, name)
  _ = film_slide(edit bench, start, by, 3 * ticks_a_second)
  (limit, aside) = (handle_pixel(bench), spot(-by.y, by.x) * 0.3)
  move = each(-by, aside, -aside)
  _ = film_slide(edit bench, start + by, move, ticks_a_second / 4)
  expect (handle_pixel(bench) - limit).dot(move) / move.length() > 8.0
}

test "a figure at its limit goes on at once when the tape that stopped it is removed" {
  var bench = Bench(:beak)
  hook = bench.rig.paper.pattern.crease_named("Hook")
  bench.tape(hook)
  expect_no_beat(film_slow_drag(edit bench, "Lower tip", usual_pull(:beak)))
  expect_to_rest(edit bench)
  limit = handle_pixel(bench)
  bench.remove_tape(hook)
  run(edit bench, ticks_a_second / 4)
  expect (handle_pixel(bench) - limit).y > 40.0
}

test "the page shows a steady angle and caption while the bird's beak is pulled" with test_tabs {
  set_time_limit(120s)
  tab = open_figure(:bird)
  start = grab_on_page(tab, :bird, "Beak")
  var captions = List<Text>(), degrees = List<F64>()
  for pointer in steady_path(start, spot(250.0, 0.0), 60) {
    tab.point_at(model(), pointer.x, pointer.y)
    wait(50ms)
    words = caption_and_fold(tab)
    captions.push(words[0])
    angle = words[1].strip_prefix("Valley, folded to ")?.strip_suffix("°")?.to_float()
    degrees.push(angle else panic("the page says {words[1]}"))
  }

  expect turns_in(degrees) < 5 and degrees[59] < 80.0
  expect changes_in(captions) == 1
  expect captions[59] == blames_stretch
}
