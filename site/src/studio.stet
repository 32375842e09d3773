// The page's state: the figure that's on the stage, and those that are on the shelf.
import ./bench { Bench }
import ./figure { Figure }
import ./motion/rig { tick_seconds }
import ./saving
import ./setting_aside
import ./shelf { Shelf }

// A figure that has been still for this many ticks is left alone until something changes.
const ticks_to_sleep = 60

const most_ticks_a_frame = 3.0

pub var bench = first_bench()

// Whether a corner stays where it's dropped, which frees the pointer to work on the creases.
pub var stays_pulled = false

// Whether the controls act on the chosen crease's twin too.
pub var both_sides = false

// A figure keeps its tapes and its creases while another is on the stage.
var shelf = Shelf()

// This goes up whenever the pictures have to be painted again.
pub var revision = 0

// This goes up whenever a crease is chosen, even if it's the same one again.
pub var creases_chosen = 0

var still_ticks = 0

// Whether the first figure has been given its saved work, which a link has to wait for.
pub var has_opened = false

fn first_bench() -> Bench { Bench(saving.last_figure()) }

task open_page {
  introduce()
  @has_opened = true
}

// A figure that's just been folded gets its saved work. If that leaves it as it was, it shows what
// it does. Otherwise it doesn't, since a tug could change Hold and Pull.
fn introduce() {
  fresh = @bench.setup()
  @bench = saving.load(@bench)
  if @bench.setup() == fresh and not Window.matches_media("(prefers-reduced-motion: reduce)") {
    @bench.start_tugging(2)
  }

  wake()
}

pub fn change(make_change: fn(edit Bench)) {
  change_and_save(make_change)
  wake()
}

// Nothing else is saved, or a tab that's only looked at could write over another's work.
fn change_and_save(make_change: fn(edit Bench)) {
  // Whatever leaves this tab's work as it was leaves the saved work alone, which may be newer.
  claim before saving.save(changed) { changed.rig.work() != (old @bench).rig.work() }

  (work, corners) = (@bench.rig.work(), @bench.corners())
  make_change(edit @bench)
  if @bench.rig.work() != work {
    saving.save(@bench)
  } else if @bench.corners() != corners {
    saving.save_corners(@bench)
  }
}

fn wake() {
  @still_ticks = 0
  @revision += 1
}

// The face that's pointed at in one picture is lit in both.
pub fn point_at(face: Size?) {
  if face == @bench.pointed_face { return }
  @bench.pointed_face = face
  @revision += 1
}

pub fn choose_crease(crease: Size) {
  change(it => it.chosen = crease)
  @creases_chosen += 1
}

pub fn choose(figure: Figure) {
  if figure == @bench.figure { return }
  var staged = copy @bench
  is_fresh = @shelf.bring_out(figure, edit staged)
  @bench = staged
  if is_fresh { introduce() } else { wake() }
  saving.save_figure(figure)
}

// Shows a figure from a link. Returns whether that has replaced other changes to it.
pub fn open(shared: Bench) -> Bool {
  // It's never saved over a folder's own work that hasn't been set aside.
  claim before saving.save(_) {
    last saving.own_work(shared.figure) returned found
      and if found is some(own) and own.rig.work() != shared.rig.work() {
        any setting_aside.set_aside(kept) returned _ { identical(kept.work, own.rig.work()) }
      }
  }

  choose(shared.figure)
  has_replaced = setting_aside.replace_work(edit @bench, shared)
  saving.save(@bench)
  wake()
  has_replaced
}

pub fn start_over() { change(it => it.start_over()) }

pub fn set_stays_pulled(is_on: Bool) {
  @stays_pulled = is_on
  if not is_on and @bench.hand is :parked { change(it => it.let_go()) }
}

pub fn set_both_sides(is_on: Bool) {
  claim identical(@bench, old @bench) and identical(@shelf, old @shelf)

  @both_sides = is_on
  @revision += 1
}

// Ticks are all of one length, so the paper behaves the same on a screen of any rate.
task animate {
  run while @still_ticks < ticks_to_sleep

  var last_frame = await Window.next_frame()

  // Starting half a tick ahead keeps a frame that's a little early or late to just one tick.
  var ticks_due = 0.5
  loop {
    now = await Window.next_frame()
    ticks_due += min((now - last_frame) / 1000.0 / tick_seconds, most_ticks_a_frame)
    last_frame = now
    while ticks_due >= 1.0 {
      ticks_due -= 1.0
      tick()
    }
  }
}

fn tick() {
  change_and_save(it => it.tick())
  @still_ticks = if @bench.is_still() { @still_ticks + 1 } else { 0 }
  @revision += 1
}
