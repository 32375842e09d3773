// What the browser keeps. Each figure has a key for its work, one for its Hold and Pull, and one
// for the work that a link has set aside, so that a tab only ever writes over what it has changed.
import widgets/toasts
import ./bench { Bench }
import ./figure { Figure }
import ./keepsake { Keepsake }

const figure_key = "crane.figure"

// Saved work begins with this while it's a link's, and hasn't been changed.
const shared_mark = "shared:"

var has_failed = false

// Work that's been set aside waits here until the browser has taken it.
var unwritten = Map<Figure, Keepsake>()

fn work_key(figure: Figure) -> Text { "crane.work.{figure.name}" }

fn corners_key(figure: Figure) -> Text { "crane.corners.{figure.name}" }

fn aside_key(figure: Figure) -> Text { "crane.aside.{figure.name}" }

pub fn last_figure() -> Figure {
  Figure.from_name(Storage.get(:local, figure_key) else "") else :bird
}

// A figure that's just been folded, with whatever it has saved that can be used.
pub fn load(fresh: Bench) -> Bench {
  figure = fresh.figure
  (saved, aside) = (bench_at(work_key(figure), figure), bench_at(aside_key(figure), figure))
  if (saved is none and is_stored(work_key(figure)))
      or (aside is none and is_stored(aside_key(figure))) {
    toasts.show("Your saved work couldn’t be opened.", kind: :warning, duration: 10s)
  }

  Bench.resumed(with_last_corners(saved else fresh), is_shared(figure), aside?.rig)
}

fn is_stored(key: Str) -> Bool { Storage.get(:local, key) is not none }

fn keepsake_at(key: Str) -> Keepsake? {
  text = try Storage.get(:local, key)
  Keepsake.read(text.strip_prefix(shared_mark) else text)
}

fn bench_at(key: Str, figure: Figure) -> Bench? {
  kept = try keepsake_at(key)
  if kept.figure == figure { Bench.of(kept) } else { none }
}

fn is_shared(figure: Figure) -> Bool {
  Storage.get(:local, work_key(figure)) is some(text) and text.starts_with(shared_mark)
}

// Work comes with a Hold and a Pull, but others may have been chosen since.
fn with_last_corners(bench: Bench) -> Bench {
  (held, handle) = load_corners(bench.figure) else return bench
  if (held, handle) == bench.corners() { return bench }
  Bench.of(Keepsake { ..bench.keepsake(), held, handle }) else bench
}

fn load_corners(figure: Figure) -> (Size, Size)? {
  text = try Storage.get(:local, corners_key(figure))
  (held, some(handle)) = text.cut(' ') else return none
  (try Size.of(try held.to_int()), try Size.of(try handle.to_int()))
}

// The figure as it's saved now. It's none if it has no work, or has only a link's.
pub fn own_work(figure: Figure) -> Bench? {
  saved = try bench_at(work_key(figure), figure)
  if saved.rig.has_work() and not is_shared(figure) { saved } else { none }
}

// It's written just before the figure's next work is.
pub fn set_aside(kept: Keepsake) {
  claim identical(@unwritten.get(kept.figure), some(kept))

  @unwritten[kept.figure] = kept
}

// Whether this is the work that's set aside.
pub fn is_set_aside(bench: Bench) -> Bool {
  if @unwritten.get(bench.figure) is some(kept) { return kept.work == bench.rig.work() }
  has_work_at(aside_key(bench.figure), bench)
}

fn has_work_at(key: Str, bench: Bench) -> Bool { keepsake_at(key)?.work == bench.rig.work() }

// Frees the place of work that Undo has brought back. It stays if other work has taken the place
// over, or if the browser wouldn't save it as the figure's work again.
pub fn take_back(bench: Bench) {
  if not is_set_aside(bench) or @unwritten.swap_remove(bench.figure) is not none { return }
  if has_work_at(work_key(bench.figure), bench) { _ = store(aside_key(bench.figure), none) }
}

pub fn save_figure(figure: Figure) { _ = store(figure_key, figure.name) }

// A browser that's nearly full may have room for the new work only where the old is. So nothing is
// saved until the work that's been set aside is safe.
pub fn save(bench: Bench) {
  claim before save_work(_) { last save_aside(bench.figure) returned true }

  if not save_aside(bench.figure) { return }
  save_work(bench)
  save_corners(bench)
}

// Returns false if the browser refuses. A text there that can't be read is dropped.
fn save_aside(figure: Figure) -> Bool {
  claim if result and (old @unwritten).get(figure) is some(kept) {
    Storage.set(:local, aside_key(figure), some(kept.text())) returned true
  }

  key = aside_key(figure)
  if @unwritten.get(figure) is some(kept) {
    if not store(key, kept.text()) { return false }
    _ = @unwritten.swap_remove(figure)
  } else if is_stored(key) and keepsake_at(key) is none {
    _ = store(key, none)
  }

  true
}

fn save_work(bench: Bench) {
  mark = if bench.source().is_shared { shared_mark } else { "" }
  _ = store(work_key(bench.figure), "{mark}{bench.keepsake().text()}")
}

pub fn save_corners(bench: Bench) {
  _ = store(corners_key(bench.figure), "{bench.rig.held} {bench.handle}")
  save_figure(bench.figure)
}

fn store(key: Str, text: Str?) -> Bool {
  if Storage.set(:local, key, text) { return true }
  if not @has_failed {
    toasts.show("This browser won’t save your work.", kind: :warning, duration: 10s)
  }

  @has_failed = true
  false
}
