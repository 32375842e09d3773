// The list of the creases that have been changed, and the controls for taking a change back.
import browser
import icons { Icon }
import widgets/shortcuts { Command }
import ./rows { rows_of, words_for }
import ./setting_aside
import ./sharing { CopyLink }
import ./studio

type Way = undo | redo

const commands = [
  Command { id: Way.undo, label: "Undo", keys: "mod+z" },
  Command { id: Way.redo, label: "Redo", keys: "mod+shift+z" },
]

var listener = shortcuts.Listener()

// The step may be a link's, which has set work aside.
fn go(way: Way) {
  match way {
    :undo => setting_aside.undo()
    :redo => setting_aside.redo()
  }
}

pub fn press_shortcut(event: KeyEvent) {
  if @listener.press(event, commands) is some(way) { go(way) }
}

view UndoAndRedo() {
  <button class="small ghost" disabled={not studio.bench.can_undo()} on.click={go(:undo)}>
    <Icon name={icons.undo_2}/>
    "Undo"
  </button>
  <button class="small ghost" disabled={not studio.bench.can_redo()} on.click={go(:redo)}>
    <Icon name={icons.redo_2}/>
    "Redo"
  </button>
}

// `Window.scroll_into_view` would scroll the page too. A browser may round a part of a pixel away,
// so this goes by whole ones.
fn show_chosen_row() {
  list = document.query_selector(".changes ul") else return
  row = list.query_selector("[aria-current]") else return
  (frame, box) = (list.get_bounding_client_rect(), row.get_bounding_client_rect())
  if box.top < frame.top {
    list.scroll_top -= (frame.top - box.top).ceil()
  } else if box.bottom > frame.bottom {
    list.scroll_top += (box.bottom - frame.bottom).ceil()
  }
}

pub view Changes() {
  live changed = rows_of(studio.bench.rig)

  task follow_chosen_crease {
    restart on studio.creases_chosen, studio.bench.figure, @changed

    await next_draw()
    show_chosen_row()
  }

  <section class="changes" aria-label="Changes">
    <header>
      <h2>"Changes"</h2>
      <UndoAndRedo/>
      <CopyLink/>
    </header>
    if @changed.is_empty() {
      <p class="muted">"No crease has been changed."</p>
    } else {
      <ul>
        for row in @changed {
          crease = studio.bench.rig.paper.pattern.creases[row.crease]
          <li>
            <button
              class="plain"
              aria-current={if row.crease == studio.bench.chosen { "true" }}
              on.click={studio.choose_crease(row.crease)}
            >
              "{row.name}: {words_for(row.treatment, crease)}"
            </button>
          </li>
        }
      </ul>
    }
  </section>
}
