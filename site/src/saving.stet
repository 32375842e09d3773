// What the browser keeps. Each figure has one key for its work and another for its Hold and Pull,
// so that a tab only ever writes over what it has changed.
import widgets/toasts
import ./bench { Bench }
import ./figure { Figure }
import ./keepsake { Keepsake }

const figure_key = "crane.figure"

var has_failed = false

fn work_key(figure: Figure) -> Text { "crane.work.{figure.name}" }

fn corners_key(figure: Figure) -> Text { "crane.corners.{figure.name}" }

pub fn last_figure() -> Figure {
  Figure.from_name(Storage.get(:local, figure_key) else "") else :bird
}

// A figure that's just been folded, with whatever it has saved that can be used. Its work comes
// with a Hold and a Pull, but others may have been chosen since.
pub fn load(fresh: Bench) -> Bench {
  saved = load_work(fresh.figure) else fresh
  (held, handle) = load_corners(fresh.figure) else return saved
  if (held, handle) == saved.corners() { return saved }
  Bench.of(Keepsake { ..saved.keepsake(), held, handle }) else saved
}

fn load_corners(figure: Figure) -> (Size, Size)? {
  text = try Storage.get(:local, corners_key(figure))
  (held, some(handle)) = text.cut(' ') else return none
  (try Size.of(try held.to_int()), try Size.of(try handle.to_int()))
}

fn load_work(figure: Figure) -> Bench? {
  text = try Storage.get(:local, work_key(figure))
  if Keepsake.read(text) is some(kept) and kept.figure == figure and Bench.of(kept) is some(bench) {
    return bench
  }

  toasts.show("Your saved work couldn’t be opened.", kind: :warning, duration: 10s)
  none
}

pub fn save_figure(figure: Figure) { store(figure_key, figure.name) }

pub fn save(bench: Bench) {
  store(work_key(bench.figure), bench.keepsake().text())
  save_corners(bench)
}

pub fn save_corners(bench: Bench) {
  store(corners_key(bench.figure), "{bench.rig.held} {bench.handle}")
  save_figure(bench.figure)
}

fn store(key: Str, text: Str) {
  if Storage.set(:local, key, text) or @has_failed { return }
  @has_failed = true
  toasts.show("This browser won’t save your work.", kind: :warning, duration: 10s)
}
