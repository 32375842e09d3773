// What the browser keeps. Each figure has its own key, so that a tab only ever writes over the
// figure that it has changed.
import widgets/toasts
import ./bench { Bench }
import ./figure { Figure }
import ./keepsake { Keepsake }

const figure_key = "crane.figure"

var has_failed = false

fn work_key(figure: Figure) -> Text { "crane.work.{figure.name}" }

pub fn last_figure() -> Figure {
  Figure.from_name(Storage.get(:local, figure_key) else "") else :bird
}

// It's none if the figure has nothing saved that can be used.
pub fn load(figure: Figure) -> Bench? {
  text = try Storage.get(:local, work_key(figure))
  if Keepsake.read(text) is some(kept) and kept.figure == figure and Bench.of(kept) is some(bench) {
    return bench
  }

  toasts.show("Your saved work couldn’t be opened.", kind: :warning, duration: 10s)
  none
}

pub fn save_figure(figure: Figure) { store(figure_key, figure.name) }

pub fn save(bench: Bench) {
  store(work_key(bench.figure), bench.keepsake().text())
  save_figure(bench.figure)
}

fn store(key: Str, text: Str) {
  if Storage.set(:local, key, text) or @has_failed { return }
  @has_failed = true
  toasts.show("This browser won’t save your work.", kind: :warning, duration: 10s)
}
