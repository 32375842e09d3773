// The saved work that a link replaces is set aside, so that Undo can bring it back even after a
// reload. Each figure has one place for such work, and this is all that happens to it:
//
// - A link fills the place, in `replace_work`, and marks its own step as `:setting_aside`.
// - The browser is given it by `write`, which comes before any other work of that figure is saved.
// - After a reload, `resumed` makes that step again.
// - An `undo` of that step frees the place, and a `redo` fills it again.
import ./bench { Bench }
import ./figure { Figure }
import ./history { History, Source, Step }
import ./keepsake { Keepsake }
import ./motion/rig { Rig }
import ./saving
import ./studio

// Work that's been set aside waits here until the browser has taken it.
var unwritten = Map<Figure, Keepsake>()

pub fn aside_key(figure: Figure) -> Text { "crane.aside.{figure.name}" }

// Puts a link's work on the bench of the same figure. Returns whether that has replaced other
// changes, which were either shown or saved.
pub fn replace_work(edit bench: Bench, shared: Bench) -> Bool {
  var has_replaced = is_lost_to(shared, bench)
  if saving.own_work(shared.figure) is some(own) {
    // Another tab may have saved this since it was read. It comes in first, so that Undo has it.
    is_unseen = own.rig.work() != bench.rig.work()
    if is_unseen { bench.open(own, :folder, :plain) }
    if is_lost_to(shared, own) {
      set_aside(own.keepsake())
      has_replaced = true
    }
  }

  step: Step = if is_set_aside(bench) { :setting_aside } else { :plain }
  bench.open(shared, :link, step)
  has_replaced
}

// Whether a figure has changes that a link would take away.
fn is_lost_to(shared: Bench, bench: Bench) -> Bool {
  bench.rig.has_work() and bench.rig.work() != shared.rig.work()
}

fn set_aside(kept: Keepsake) {
  claim identical(@unwritten.get(kept.figure), some(kept))

  @unwritten[kept.figure] = kept
}

// Whether this is the work that's in its figure's place.
fn is_set_aside(bench: Bench) -> Bool {
  if @unwritten.get(bench.figure) is some(kept) { return kept.work == bench.rig.work() }
  saving.keepsake_at(aside_key(bench.figure))?.work == bench.rig.work()
}

// Returns false if the browser refuses. A text there that can't be read is dropped.
pub fn write(figure: Figure) -> Bool {
  claim if result and (old @unwritten).get(figure) is some(kept) {
    Storage.set(:local, aside_key(figure), some(kept.text())) returned true
  }

  key = aside_key(figure)
  if @unwritten.get(figure) is some(kept) {
    if not saving.store(key, kept.text()) { return false }
    _ = @unwritten.swap_remove(figure)
  } else if saving.is_stored(key) and saving.keepsake_at(key) is none {
    _ = saving.store(key, none)
  }

  true
}

// A figure that was saved, with one step that brings back the work that's set aside, if that's any
// different.
pub fn resumed(saved: Bench, source: Source, aside: Rig?) -> Bench {
  claim identical(result.rig, saved.rig) and result.handle == saved.handle
  claim if aside is some(rig) and rig.work() != saved.rig.work() {
    result.history.undoes_to(result.rig, rig)
      and result.history.last_step(result.rig) == :setting_aside
  } else {
    not result.can_undo()
  }

  if aside is some(before) and before.work() != saved.rig.work() {
    var history = History(:folder)
    history.note_step(before, saved.rig, source: source, step: :setting_aside)
    return saved.with_history(history)
  }

  saved.with_history(History(source))
}

pub fn undo() {
  step = studio.bench.history.last_step(studio.bench.rig)
  studio.change(it => it.undo())
  if step == :setting_aside { take_back(studio.bench) }
}

pub fn redo() {
  step = studio.bench.history.next_step(studio.bench.rig)
  if step is some(:setting_aside) { set_aside(studio.bench.keepsake()) }
  studio.change(it => it.redo())
}

// Frees the place of work that Undo has brought back. It stays if other work has taken the place
// over, or if the browser wouldn't save it as the figure's work again.
fn take_back(bench: Bench) {
  if not is_set_aside(bench) or @unwritten.swap_remove(bench.figure) is not none { return }
  if saving.is_saved(bench) { _ = saving.store(aside_key(bench.figure), none) }
}
