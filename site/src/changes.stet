// The list of the creases that have been changed, and the controls for taking a change back.
import icons { Icon }
import widgets/shortcuts { Command }
import ./rows { rows_of, words_for }
import ./sharing { CopyLink }
import ./studio

type Way = undo | redo

const commands = [
  Command { id: Way.undo, label: "Undo", keys: "mod+z" },
  Command { id: Way.redo, label: "Redo", keys: "mod+shift+z" },
]

var listener = shortcuts.Listener()

fn go(way: Way) {
  studio.change(it => match way {
    :undo => it.undo()
    :redo => it.redo()
  })
}

pub fn press_shortcut(event: KeyEvent) {
  if @listener.press(event, commands) is some(way) { go(way) }
}

view UndoAndRedo() {
  <button class="small ghost" disabled={not studio.bench.can_undo()} on.click={go(:undo)}>
    <Icon name={icons.undo_2}/>
    "Undo"
  </button>
  <button class="small ghost" disabled={not studio.bench.can_redo()} on.click={go(:redo)}>
    <Icon name={icons.redo_2}/>
    "Redo"
  </button>
}

pub view Changes() {
  live changed = rows_of(studio.bench.rig)

  <section class="changes" aria-label="Changes">
    <header>
      <h2>"Changes"</h2>
      <UndoAndRedo/>
      <CopyLink/>
    </header>
    if @changed.is_empty() {
      <p class="muted">"No crease has been changed."</p>
    } else {
      <ul>
        for row in @changed {
          crease = studio.bench.rig.paper.pattern.creases[row.crease]
          <li>
            <button
              class="plain"
              aria-current={if row.crease == studio.bench.chosen { "true" }}
              on.click={studio.change(it => it.chosen = row.crease)}
            >
              "{row.name}: {words_for(row.treatment, crease)}"
            </button>
          </li>
        }
      </ul>
    }
  </section>
}
