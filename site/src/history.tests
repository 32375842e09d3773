// Work that comes back, against a plain record of the work that was left.
import random
import ./bench { Bench }
import ./figure { Figure }
import ./geometry { Spot, spot }
import ./helpers {
  Setting, any_crease_of, drag_and_rest, either_side_of, expect_to_rest, grab, half_a_second,
  handle_pixel, lens_of, run, set_crease, sides_of, ticks_a_second, usual_pull,
}
import ./keepsake { Keepsake }
import ./motion/helpers as motion { expect_rules_to_hold, passes_through_itself }

// Each crease's stiffness, resting angle and tape, and whether it's being squeezed.
type Settings = List<(Int, F64?, F64?, Bool)>

// It shares nothing with `Rig.work`.
fn settings_of(bench: Bench) -> Settings {
  List.filled_by(bench.rig.springs.size, crease => {
    spring = bench.rig.springs[crease]
    (
      Int(spring.stiffness),
      spring.pressed_to,
      bench.rig.paper.tapes[crease],
      spring.ticks_to_tape > 0,
    )
  })
}

data Session { bench: Bench, past: List<Settings> = [], future: List<Settings> = [] }

fn Session.note_step(edit self, before: Settings) {
  @past.push(before)
  @future.clear()
}

fn Session.take_step(edit self, make_change: fn(edit Bench)) {
  before = settings_of(@bench)
  make_change(edit @bench)
  if settings_of(@bench) != before { @note_step(before) }
}

// Time passes during a slide, so a squeeze on another crease may end in the middle of it.
fn Session.slide(edit self, crease: Size, both_sides: Bool, edit rng: random.Rng) {
  if @bench.rig.treatment_of(crease).tape is not :off { return }
  (before, is_stiffness) = (settings_of(@bench), rng.below(2) == 0)
  @bench.end_slide()
  for _ in 0..=rng.below(3) {
    if is_stiffness {
      @bench.stiffen(crease, if rng.below(2) == 0 { 1 } else { 100 }, both_sides: both_sides)
    } else {
      @bench.slide_angle_to(crease, 60 * rng.below(4), both_sides: both_sides)
    }

    @wait(rng.below(20))
  }

  after = settings_of(@bench)
  if sides_of(@bench, crease, both_sides)
      .any(i => (after[i].0, after[i].1) != (before[i].0, before[i].1)) {
    @note_step(before)
  }
}

fn Session.go(edit self, is_undo: Bool) {
  (was, now) = (copy @bench, settings_of(@bench))
  if is_undo { @bench.undo() } else { @bench.redo() }
  wanted = if is_undo { @past.pop() } else { @future.pop() }
  if wanted is not none {
    if is_undo { @future.push(now) } else { @past.push(now) }
  }

  expect settings_of(@bench) == (wanted else now)
  expect (@bench.rig.held, @bench.handle, @bench.camera) == (was.rig.held, was.handle, was.camera)
  expect @bench.rig.pull == was.rig.pull and @bench.hand == was.hand
}

fn Session.meddle(edit self, edit rng: random.Rng, first_crease: Int) {
  (corner, lens) = (rng.below(@bench.rig.home.size), lens_of(@bench))
  crease =
    either_side_of(@bench, (first_crease + 3 * rng.below(4)) % @bench.rig.springs.size, edit rng)
  both_sides = rng.below(2) == 0
  match rng.below(21) {
    0..=2 => {
      @bench.grab(1, @bench.pixel_of(corner, lens), lens)
      @bench.drag(spot(800.0 * rng.float(), 680.0 * rng.float()), lens)
      @bench.drop(lens, true)
    }
    3 => @bench.choose_held(corner)
    4 => @bench.toggle_tugging()
    5..=7 => @slide(crease, both_sides, edit rng)
    8 | 9 => @take_step(it => it.tape(crease, both_sides: both_sides))
    10 | 11 => @take_step(it => it.tape_shut(crease, both_sides: both_sides))
    12 => @take_step(it => it.remove_tape(crease, both_sides: both_sides))
    13 => @take_step(it => it.relax(crease, both_sides: both_sides))
    14 => @take_step(it => it.start_over())
    15..=18 => @go(true)
    else => @go(false)
  }
}

fn Session.expect_all_well(self) {
  expect_rules_to_hold(@bench.rig)
  expect not passes_through_itself(@bench.rig)
}

// Whatever the figure is in the middle of, a reload or a link could bring it back.
fn Session.reopened(self) -> Session {
  kept = Keepsake.read(@bench.keepsake().text()) else panic("it can't be read")
  bench = Bench.of(kept) else panic("it was refused")
  expect settings_of(bench) == settings_of(@bench) and bench.rig.pull is none
  expect (bench.figure, bench.rig.held, bench.handle)
    == (@bench.figure, @bench.rig.held, @bench.handle)
  Session { bench }
}

fn Session.wait(edit self, ticks: Int) {
  @expect_all_well()
  for _ in 0..ticks {
    @bench.tick()
    @expect_all_well()
  }
}

test "work comes back exactly, on whole paper that comes to rest" (figure: Figure, seed: u32) {
  set_time_limit(120s)
  var rng = random.new(seed), session = Session { bench: Bench(figure) }
  first_crease = rng.below(100)
  for _ in 0..25 {
    session.meddle(edit rng, first_crease)
    session.wait(rng.below(15))
    session.reopened().expect_all_well()
    expect session.bench.can_undo() == not session.past.is_empty()
    expect session.bench.can_redo() == not session.future.is_empty()
  }

  if session.bench.hand is :tugging(_) { session.bench.let_go() }
  if rng.below(2) == 0 {
    session.go(session.future.is_empty())
  } else {
    session = session.reopened()
  }

  // A figure that nothing keeps from its first shape is never cut short as it tumbles back there.
  rig = copy session.bench.rig
  is_free = rig.pull is none and rig.work().all(it => it.pressed_to is none and it.tape is :off)
  session.wait((if is_free { 5 } else { 3 }) * ticks_a_second)
  expect session.bench.is_still()
}

test "the last 100 steps are remembered" {
  var bench = Bench(:beak)
  for step in 1..=103 {
    bench.end_slide()
    bench.stiffen(0, 2 + step % 99)
  }

  for step in reverse 3..103 {
    expect bench.can_undo()
    bench.undo()
    expect bench.rig.springs[0].stiffness == 2 + step % 99
  }

  expect not bench.can_undo()
  for _ in 0..100 { bench.redo() }
  expect bench.rig.springs[0].stiffness == 6 and not bench.can_redo()
}

test "a squeeze that ends during a slide doesn't make the slide a step" {
  var bench = Bench(:beak)
  bench.tape_shut(7)
  bench.stiffen(0, 50)
  run(edit bench, 2 * ticks_a_second)
  bench.stiffen(0, 1)
  bench.undo()
  expect not bench.rig.is_taped() and not bench.can_undo()
}

// Puts the hand on a pixel at once, and leaves it there.
fn park_at(edit bench: Bench, pixel: Spot) {
  _ = grab(edit bench, bench.figure.handle)
  bench.drag(pixel, lens_of(bench))
  bench.drop(lens_of(bench), true)
  run(edit bench, 3 * ticks_a_second)
}

// A tape or a pressed crease can load the paper by itself, which once froze the bird.
test "work that comes back under a pull leaves the bird as free to move as it was" {
  set_time_limit(300s)
  var bench = Bench(:bird)
  set_crease(edit bench, any_crease_of(:bird), each(Setting.all))
  (start, hand) = (handle_pixel(bench), handle_pixel(bench) + usual_pull(:bird))
  var untouched = copy bench
  park_at(edit untouched, hand)

  bench.start_over()
  park_at(edit bench, hand)
  bench.undo()
  expect_to_rest(edit bench)
  expect (handle_pixel(bench) - start).length() >= (handle_pixel(untouched) - start).length() - 5.0
}

test "work that's reopened leaves the bird as free to move as it was" {
  set_time_limit(300s)
  var bench = Bench(:bird)
  set_crease(edit bench, any_crease_of(:bird), each(Setting.all))
  var reopened = Session { bench }.reopened().bench
  run(edit reopened, 4 * ticks_a_second)

  // A jammed figure settles a little further whenever it's woken, so this one is woken too.
  bench.let_go()
  run(edit bench, 4 * ticks_a_second)
  expect pull_tail(edit reopened) >= pull_tail(edit bench) - 5.0
}

// Returns how many pixels the usual pull moves the tail.
fn pull_tail(edit bench: Bench) -> F64 {
  drag_and_rest(edit bench, "Tail", usual_pull(:bird), half_a_second).length()
}
