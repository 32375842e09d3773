import random
import test_tabs { BrowserTab, TestColor, css, open_blank_tab, wait }
import ./bench { Bench }
import ./caption { caption_for, gauge_for }
import ./figure { Figure }
import ./geometry { Spot, spot }
import ./keepsake { Keepsake }
import ./motion/contacts { contacts_within, thickness }
import ./motion/spring { Stiffness }
import ./picture/camera { Lens }
import ./picture/color { Color }
import ./picture/fit { Fit }

pub fn model() -> Text { css("#model") }

pub fn sheet() -> Text { css("#sheet") }

// Opens the page with a figure at rest on the stage.
pub fn open_figure(figure: Figure, browser: Str = "tab") -> BrowserTab {
  tab = open_blank_tab(browser: browser)
  tab.set_reduced_motion(true)
  tab.visit("/")
  tab.set_frame_rate(20)
  tab.click(figure.title)
  wait(100ms)
  tab
}

// Opens the bird at rest, on a touch screen of 390 by 760.
pub fn open_phone() -> BrowserTab {
  tab = open_blank_tab()
  tab.add_touch_screen()
  tab.resize(390, 760)
  tab.set_reduced_motion(true)
  tab.visit("/")
  tab.set_frame_rate(20)
  wait(100ms)
  tab
}

pub fn fold_of(tab: BrowserTab) -> Text { tab.texts(css("#fold"))[0] }

// Hold and Pull.
pub fn corners_of(tab: BrowserTab) -> (Text, Text) { (tab.value("Hold"), tab.value("Pull")) }

pub fn rows_shown(tab: BrowserTab) -> List<Text> { tab.texts(css(".changes li")) }

// The number at the end of a line such as "Valley, folded to 148°".
pub fn degrees_shown(tab: BrowserTab) -> Int {
  (fold_of(tab).cut_last(' ').1?.strip_suffix("°") else "").to_int() else panic("it shows no angle")
}

pub fn caption_of(tab: BrowserTab) -> Text { tab.texts(css(".caption [role=status]"))[0] }

pub fn caption_and_fold(tab: BrowserTab) -> List<Text> {
  tab.texts(css(".caption [role=status], #fold"))
}

pub fn size_of(tab: BrowserTab, canvas: Str) -> Spot {
  box = tab.bounding_box(canvas)
  spot(box.width, box.height)
}

// Where a corner is drawn on the stage, while the figure is at rest.
pub fn corner_pixel(tab: BrowserTab, figure: Figure, name: Str) -> Spot {
  bench = Bench(figure)
  bench.pixel_of(
    bench.rig.paper.pattern.corner_named(name),
    bench.camera.lens(size_of(tab, model())),
  )
}

// Where a spot on the flat sheet is drawn in the pattern.
pub fn sheet_pixel(tab: BrowserTab, figure: Figure, at: Spot) -> Spot {
  Fit(figure.folded().pattern, size_of(tab, sheet())).pixel_of(at)
}

// Drags on the stage, and keeps the button down while the figure follows.
pub fn drag_and_hold(tab: BrowserTab, from: Spot, to: Spot) {
  tab.point_at(model(), from.x, from.y)
  tab.pointer_down()
  tab.point_at(model(), to.x, to.y)
  wait(1s)
}

pub fn pull_handle(tab: BrowserTab, figure: Figure, by: Spot) {
  start = corner_pixel(tab, figure, figure.handle)
  drag_and_hold(tab, start, start + by)
}

// Presses the button on a corner of a figure that's at rest, and returns where that is.
pub fn grab_on_page(tab: BrowserTab, figure: Figure, corner: Str) -> Spot {
  start = corner_pixel(tab, figure, corner)
  tab.point_at(model(), start.x, start.y)
  tab.pointer_down()
  start
}

// Moves the pointer steadily in so many moves, with a pause after each.
pub fn slide_on_page(tab: BrowserTab, from: Spot, by: Spot, moves: Int, pause: Duration) {
  for pointer in steady_path(from, by, moves) {
    tab.point_at(model(), pointer.x, pointer.y)
    wait(pause)
  }
}

// Drags a corner steadily for half a second, and keeps the button down.
pub fn drag_on_page(tab: BrowserTab, figure: Figure, corner: Str, by: Spot) {
  slide_on_page(tab, grab_on_page(tab, figure, corner), by, 10, 50ms)
}

pub fn color_at(tab: BrowserTab, canvas: Str, at: Spot) -> TestColor {
  tab.color_at(canvas, at.x, at.y)
}

pub fn is_color(found: TestColor, wanted: Color) -> Bool {
  differences = [F64(found.r) - wanted.red, F64(found.g) - wanted.green, F64(found.b) - wanted.blue]
  differences.all(difference => difference.abs() < 24.0)
}

// Whether the bird's near wing is up, by whether there's paper just under where its tip starts.
pub fn is_wing_up(tab: BrowserTab) -> Bool {
  color_at(tab, model(), corner_pixel(tab, :bird, "Left wing tip") + spot(-3.0, 25.0)).a == 255
}

// Whether the bird's near wing hangs below its belly.
pub fn is_wing_down(tab: BrowserTab) -> Bool { color_at(tab, model(), spot(345.0, 505.0)).a == 255 }

pub const replaced = "Opened a shared figure. Undo brings back your own."

pub const bird_hint = "Pull the tail, and the wings flap."
pub const pulling_tail = "Holding “Belly” and pulling “Tail”."
pub const blames_stretch = "That’s as far as it goes without stretching the paper."
pub const blames_layers = "That’s as far as it goes. The layers are pressed together."
pub const blames_tape = "That’s as far as it goes with the tape on."
pub const blames_nothing = "It stopped short. Ease off and pull again, and it may go farther."

pub const ticks_a_second = 60
pub const half_a_second = ticks_a_second / 2

// The stage is this size in a window of 1280 by 800.
pub fn lens_of(bench: Bench) -> Lens { bench.camera.lens(spot(808.8125, 679.625)) }

pub fn pixels_of(bench: Bench) -> List<Spot> {
  List.filled_by(bench.rig.home.size, corner => bench.pixel_of(corner, lens_of(bench)))
}

pub fn handle_pixel(bench: Bench) -> Spot { bench.pixel_of(bench.handle, lens_of(bench)) }

pub fn degrees_of(bench: Bench, crease: Str) -> F64 {
  bench.rig.paper.angle_of(bench.rig.paper.pattern.crease_named(crease)).abs().to_degrees()
}

pub fn run(edit bench: Bench, ticks: Int) {
  for _ in 0..ticks { bench.tick() }
}

// Makes any corner the handle. If it has the pin, the two change places, as when the pin is dropped
// on the handle.
pub fn make_handle(edit bench: Bench, corner: Size) {
  if corner == bench.rig.held { bench.hold(bench.handle) } else { bench.choose_handle(corner) }
}

// Takes a corner with the pointer, and returns where that is. A corner that's chosen first can be
// taken even if it's hidden.
pub fn grab(edit bench: Bench, name: Str) -> Spot {
  corner = bench.rig.paper.pattern.corner_named(name)
  make_handle(edit bench, corner)
  start = bench.pixel_of(corner, lens_of(bench))
  bench.grab(1, start, lens_of(bench))
  start
}

// Right, left, down and up, as a pointer goes. Seeds draw from these, so their order has to stay.
pub const ways = [spot(1.0, 0.0), spot(-1.0, 0.0), spot(0.0, 1.0), spot(0.0, -1.0)]

// The drag of a figure's handle that works it, in pixels.
pub fn usual_pull(figure: Figure) -> Spot {
  match figure {
    :bird => spot(150.0, 0.0)
    :beak => spot(60.0, 260.0)
    :pleats => spot(170.0, -210.0)
  }
}

// Where a steady hand is after each of so many moves.
pub fn steady_path(from: Spot, by: Spot, moves: Int) -> List<Spot> {
  List.filled_by(moves, i => from + by * (F64(i + 1) / F64(moves)))
}

pub fn check_nothing(_bench: Bench) {}

// Moves the pointer steadily for so many ticks, with a `check` after each.
pub fn slide(
  edit bench: Bench,
  from: Spot,
  by: Spot,
  ticks: Int,
  check: fn(Bench) = check_nothing,
) {
  for pointer in steady_path(from, by, ticks) {
    bench.drag(pointer, lens_of(bench))
    bench.tick()
    check(bench)
  }
}

// Takes a corner, and slides it for so many ticks. Returns where the pointer ends.
pub fn drag(edit bench: Bench, corner: Str, by: Spot, ticks: Int) -> Spot {
  start = grab(edit bench, corner)
  slide(edit bench, start, by, ticks)
  start + by
}

// Takes a corner, hesitates for so many ticks, slides it, and holds it for three seconds. Returns
// how it has moved, in pixels.
pub fn drag_and_rest(
  edit bench: Bench,
  corner: Str,
  by: Spot,
  ticks: Int,
  hesitation: Int = 0,
  check: fn(Bench) = check_nothing,
) -> Spot {
  start = grab(edit bench, corner)
  run(edit bench, hesitation)
  slide(edit bench, start, by, ticks, check: check)
  slide(edit bench, start + by, spot(0.0, 0.0), 3 * ticks_a_second, check: check)
  handle_pixel(bench) - start
}

// The slider's low end is the flatter one, for a mountain as for a valley.
pub type Setting = taped_shut | pressed_low | pressed_high

// Works on a crease, and lets the figure settle.
pub fn set_crease(edit bench: Bench, name: Str, setting: Setting) {
  crease = bench.rig.paper.pattern.crease_named(name)
  sign = bench.rig.paper.pattern.creases[crease].angle.sign()
  match setting {
    :taped_shut => bench.tape_shut(crease)
    :pressed_low => bench.press(crease, -4.0 * sign)
    :pressed_high => bench.press(crease, 4.0 * sign)
  }

  run(edit bench, 4 * ticks_a_second)
}

// Every crease is stiffened and pressed, and is taped so many ticks later.
pub fn most_work(figure: Figure, stiffness: Stiffness, ticks: Int = 0) -> Bench {
  var bench = Bench(figure)
  for crease, folded in copy bench.rig.paper.pattern.creases {
    bench.stiffen(crease, stiffness)
    bench.press(crease, folded.angle * 0.9)
  }

  run(edit bench, ticks)
  for crease in 0..bench.rig.springs.size { bench.tape(crease) }
  bench
}

// A link's address, without its site.
pub fn link_to(kept: Keepsake) -> Text { "/#{kept.text()}" }

// A link to a figure with one crease stiffened.
pub fn link_with(figure: Figure, crease: Str, stiffness: Stiffness) -> Text {
  var bench = Bench(figure)
  bench.stiffen(bench.rig.paper.pattern.crease_named(crease), stiffness)
  link_to(bench.keepsake())
}

// The address in a link that the page has made, without its site.
pub fn address_in(link: Str) -> Text {
  (site, code) = link.cut('#')
  expect site.starts_with("http") and site.ends_with("/") and link.size <= 4000
  "/#{code else ""}"
}

pub fn copy_address(tab: BrowserTab) -> Text {
  tab.click("Copy link")
  address_in(tab.copied() else panic("nothing was copied"))
}

// The test is run once for each of the figure's creases.
pub fn any_crease_of(figure: Figure) -> Text {
  names = figure.folded().pattern.creases.map(crease => crease.name)
  each(names)
}

// The creases that a control should act on. It goes by their names, and not by `Crease.twin`.
pub fn sides_of(bench: Bench, crease: Size, both_sides: Bool) -> List<Size> {
  pattern = bench.rig.paper.pattern
  if both_sides and pattern.creases[crease].name.cut(' ') is (side, some(rest)) {
    if side == "Left" { return [crease, pattern.crease_named("Right {rest}")] }
    if side == "Right" { return [crease, pattern.crease_named("Left {rest}")] }
  }

  [crease]
}

pub fn either_side_of(bench: Bench, crease: Size, edit rng: random.Rng) -> Size {
  sides = sides_of(bench, crease, true)
  sides[rng.below(sides.size)]
}

// The most that any of the places has been from any other, or a little more.
pub fn spread_of(places: [Spot]) -> F64 {
  var low = places[0], high = places[0]
  for place in places { (low, high) = (low.min(place), high.max(place)) }
  (high - low).length()
}

pub fn is_gauge_low(bench: Bench) -> Bool { gauge_for(bench) <= "0.2%" }

// Judges the caption of a figure at rest by its shape and its gauge, without asking how the hand
// feels. The hand eases off when two layers have lost half of their gap, or a tape has slipped by a
// quarter of a degree. Either counts as a limit near there, and neither does at half of that.
pub fn expect_true_caption(bench: Bench) {
  if bench.hand is not :dragging(..) | :parked { return }
  (paper, words) = (bench.rig.paper, caption_for(bench))
  if words.starts_with("Holding") {
    pull = bench.rig.pull else panic("a hand that has a corner is pulling it")
    expect pull.lag_from(paper.points[pull.corner]).length() * lens_of(bench).scale <= 30.0
    return
  }

  gaps = contacts_within(thickness, paper.pattern, paper.points).map(it => it.gap / thickness)
  (gap, slip) = (gaps.min() else 1.0, paper.slip().to_degrees())
  is_taped = paper.tapes.any(tape => tape is not none)
  if words == blames_stretch {
    expect not is_taped and not is_gauge_low(bench)
  } else if words == blames_layers {
    expect not is_taped and gauge_for(bench) < "0.4%" and gap < 0.75
  } else if words == blames_tape {
    expect is_taped and (not is_gauge_low(bench) or gap < 0.75 or slip > 0.125)
  } else {
    expect words == blames_nothing and gauge_for(bench) < "0.4%" and slip < 0.225

    // A tape or a pressed crease can take three quarters of a gap with no help from the pull.
    is_set = is_taped or bench.rig.springs.any(spring => spring.pressed_to is not none)
    expect gap > if is_set { 0.18 } else { 0.55 }
  }
}

// Waits three seconds, and then watches until ten.
pub fn expect_to_rest(edit bench: Bench) {
  run(edit bench, 3 * ticks_a_second)
  expect_true_caption(bench)
  (was_taut, words) = (bench.rig.is_taut(), caption_for(bench))
  var pixels = List<List<Spot>>(), angles = List<List<F64>>()
  for _ in 0..7 * ticks_a_second {
    pixels.push(pixels_of(bench))
    angles.push(List.filled_by(bench.rig.springs.size, i => bench.rig.paper.angle_of(i)))
    bench.tick()
    expect bench.rig.is_taut() == was_taut and caption_for(bench) == words
  }

  for corner in 0..bench.rig.home.size { expect spread_of(pixels.map(it => it[corner])) <= 2.0 }
  for crease in 0..bench.rig.springs.size {
    expect spread_of(angles.map(it => spot(it[crease].to_degrees(), 0.0))) <= 1.0
  }
}
