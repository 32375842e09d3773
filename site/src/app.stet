// Pull the Crane's Tail: folded paper figures that move when they're tugged.
import widgets/tabs
import widgets/toasts
import ./bench { Bench }
import ./changes { Changes }
import ./crease_tools { CreaseTools }
import ./figure { Figure }
import ./flat { FlatPattern, HardestWorking }
import ./motion/rig { Rig }
import ./paper { Paper }
import ./saving
import ./setting_aside
import ./sharing { BrowserCopying, Copying, UncopiedLink }
import ./shelf { Shelf }
import ./stage { Stage }
import ./studio
import ./toolbar

// A tape can be lost by taking it off, which only Remove tape does, or by folding fresh paper,
// which only these functions do. The page has to open with `first_bench`, so that can't be
// ruled out here, and each of the stage's handlers rules it out for itself.
claim never uses Paper.remove_tape except [crease_tools.TapeButton]
claim never uses Paper.of except [studio.start_over, studio.first_bench, Shelf.bring_out, Bench.of]
claim never uses studio.start_over except [toolbar.StartOver]

// Otherwise it goes only when other work comes in, by Undo and Redo or by a link.
claim never uses Rig.take_work_of except [changes.go, Bench.of]
claim never uses changes.go except [changes.UndoAndRedo, changes.press_shortcut]
claim never uses Bench.open except [sharing.open_link]

// Saved work is read only as the page opens, as a figure is brought out, or for a link to replace.
claim never uses Bench.of except [studio.introduce, sharing.open_link]
claim never uses studio.introduce except [studio.open_page, studio.choose]

// It's written only when a change calls for that, or a link is opened.
claim never uses saving.save except [studio.change_and_save, studio.open]
claim never uses saving.save_work except [saving.save]

// Work is set aside only by a link or its Redo, and taken back only by Undo.
claim never uses setting_aside.set_aside except [studio.open, setting_aside.redo]
claim never uses setting_aside.take_back except [setting_aside.undo]

// A figure's history is replaced only as its saved work is read.
claim never uses Bench.with_history except [setting_aside.resumed]
claim never uses setting_aside.resumed except [studio.introduce]

// The pin moves only when it's chosen under Hold, dropped, or in the way of Tug it for me.
claim never uses Rig.hold except [Bench.choose_held, Bench.drop, Bench.start_tugging, Bench.of]

with Copying = BrowserCopying {}

view Page() {
  <main
    class="dark"
    on.keydown={changes.press_shortcut(event)}
    on.keydown.escape={studio.change(it => it.let_go())}
  >
    <header>
      <h1>"Pull the Crane’s Tail"</h1>
      <tabs.Tabs
        id="figures"
        aria-label="Figures"
        items={Figure.all}
        selected={studio.bench.figure}
        on.select={studio.choose(value)}
      >
        view label(figure) { {figure.title} }
      </tabs.Tabs>
    </header>
    <tabs.Panel id="figures">
      <Stage/>
      <div class="desk">
        <FlatPattern/>
        <CreaseTools/>
        <Changes/>
        <HardestWorking/>
      </div>
    </tabs.Panel>
    <UncopiedLink/>
    <toasts.ToastList/>
  </main>
}
