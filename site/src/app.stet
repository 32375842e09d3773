// Pull the Crane's Tail: folded paper figures that move when they're tugged.
import widgets/tabs
import ./crease_tools { CreaseTools }
import ./figure { Figure }
import ./flat { FlatPattern, HardestWorking }
import ./stage { Stage }
import ./studio

view Page() {
  <main class="dark" on.keydown.escape={studio.change(it => it.let_go())}>
    <header>
      <h1>"Pull the Crane’s Tail"</h1>
      <tabs.Tabs
        id="figures"
        aria-label="Figures"
        items={Figure.all}
        selected={studio.bench.figure}
        on.select={studio.choose(value)}
      >
        view label(figure) { {figure.title} }
      </tabs.Tabs>
    </header>
    <tabs.Panel id="figures">
      <Stage/>
      <div class="desk">
        <FlatPattern/>
        <CreaseTools/>
        <HardestWorking/>
      </div>
    </tabs.Panel>
  </main>
}
