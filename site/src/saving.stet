// What the browser keeps. Each figure has a key for its work and one for its Hold and Pull, so that
// a tab only ever writes over what it has changed. setting_aside.stet has a third.
import widgets/toasts
import ./bench { Bench }
import ./figure { Figure }
import ./history { Source }
import ./keepsake { Keepsake }
import ./setting_aside { aside_key }

const figure_key = "crane.figure"

// Saved work begins with this while it's a link's, and hasn't been changed.
const shared_mark = "shared:"

var has_failed = false

fn work_key(figure: Figure) -> Text { "crane.work.{figure.name}" }

fn corners_key(figure: Figure) -> Text { "crane.corners.{figure.name}" }

pub fn last_figure() -> Figure {
  Figure.from_name(Storage.get(:local, figure_key) else "") else :bird
}

// A figure that's just been folded, with whatever it has saved that can be used.
pub fn load(fresh: Bench) -> Bench {
  figure = fresh.figure
  (saved, aside) = (bench_at(work_key(figure), figure), bench_at(aside_key(figure), figure))
  if (saved is none and is_stored(work_key(figure)))
      or (aside is none and is_stored(aside_key(figure))) {
    toasts.show("Your saved work couldn’t be opened.", kind: :warning, duration: 10s)
  }

  setting_aside.resumed(with_last_corners(saved else fresh), saved_source(figure), aside?.rig)
}

pub fn is_stored(key: Str) -> Bool { Storage.get(:local, key) is not none }

pub fn keepsake_at(key: Str) -> Keepsake? {
  text = try Storage.get(:local, key)
  Keepsake.read(text.strip_prefix(shared_mark) else text)
}

fn bench_at(key: Str, figure: Figure) -> Bench? {
  kept = try keepsake_at(key)
  if kept.figure == figure { Bench.of(kept) } else { none }
}

fn saved_source(figure: Figure) -> Source {
  text = Storage.get(:local, work_key(figure)) else return :folder
  if text.starts_with(shared_mark) { :link } else { :folder }
}

// Work comes with a Hold and a Pull, but others may have been chosen since. They go through
// `Bench.of`, which refuses a pair that can't be used, and moves the whole shape to its new pin.
// Choosing them in turn would leave it off center, and would fail if the two had been swapped.
fn with_last_corners(bench: Bench) -> Bench {
  (held, handle) = load_corners(bench.figure) else return bench
  if (held, handle) == bench.corners() { return bench }
  Bench.of(Keepsake { ..bench.keepsake(), held, handle }) else bench
}

fn load_corners(figure: Figure) -> (Size, Size)? {
  text = try Storage.get(:local, corners_key(figure))
  (held, some(handle)) = text.cut(' ') else return none
  (try Size.of(try held.to_int()), try Size.of(try handle.to_int()))
}

// The figure as it's saved now. It's none if it has no work, or has only a link's.
pub fn own_work(figure: Figure) -> Bench? {
  saved = try bench_at(work_key(figure), figure)
  if saved.rig.has_work() and saved_source(figure) == :folder { saved } else { none }
}

// Whether this is the work that its figure has saved.
pub fn is_saved(bench: Bench) -> Bool {
  keepsake_at(work_key(bench.figure))?.work == bench.rig.work()
}

pub fn save_figure(figure: Figure) { _ = store(figure_key, figure.name) }

// A browser that's nearly full may have room for the new work only where the old is. So nothing is
// saved until the work that's been set aside is safe.
pub fn save(bench: Bench) {
  claim before save_work(_) { last setting_aside.write(bench.figure) returned true }

  if not setting_aside.write(bench.figure) { return }
  save_work(bench)
  save_corners(bench)
}

fn save_work(bench: Bench) {
  mark = if bench.history.source_of(bench.rig) == :link { shared_mark } else { "" }
  _ = store(work_key(bench.figure), "{mark}{bench.keepsake().text()}")
}

pub fn save_corners(bench: Bench) {
  _ = store(corners_key(bench.figure), "{bench.rig.held} {bench.handle}")
  save_figure(bench.figure)
}

// Returns false if the browser refuses.
pub fn store(key: Str, text: Str?) -> Bool {
  if Storage.set(:local, key, text) { return true }
  if not @has_failed {
    toasts.show("This browser won’t save your work.", kind: :warning, duration: 10s)
  }

  @has_failed = true
  false
}
